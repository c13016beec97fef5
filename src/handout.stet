// Who gets which puzzle.
import ./puzzle { Puzzle }

pub data Handout { name: Text, puzzle: Puzzle }
