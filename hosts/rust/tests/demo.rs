use std::process::Command;

#[test]
fn the_demo_traces_a_shortage_and_a_blockage() {
    let output = Command::new(env!("CARGO_BIN_EXE_workshop")).output().unwrap();
    assert!(output.status.success());

    let text = String::from_utf8(output.stdout).unwrap();
    let shortage = "  The press is stopped, and has been idle for 695 ticks:
    the press is short of iron
      by the iron belt
    the furnace is short of coal
      by the coal belt
    nothing feeds the coal belt
";
    let blockage = "  The furnace is stopped, and has been idle for 1671 ticks:
    the furnace can't unload
      onto the iron belt
    the press can't unload
      onto the gear belt
    the gear belt leads nowhere
";
    // The game was saved, loaded and mended in the 60 ticks since the shortage was traced.
    let wait = "The press is waiting, and has been idle for 755 ticks:";
    for expected in [shortage, wait, "the coal is on its way", blockage, "returns 24 gears"] {
        assert!(text.contains(expected), "{expected} isn't in {text}");
    }
}
