// Conveyor belts, junctions and recipe machines for a building game.
