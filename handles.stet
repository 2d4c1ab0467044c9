// The handles that a program keeps. A simulator never gives out the same number twice, so a handle
// to something that has been collected can't lead to anything else. Each also has its simulator's
// seed, so it equals none of the handles in a simulator with a different one. Copies of a simulator
// count on from the same number, so the handles that they make afterwards aren't told apart.

// A qubit in one simulator. Copying the handle doesn't copy the qubit.
pub type Qubit { internal seed: Int, internal number: Size }

pub Qubit is Equal

// An object in one simulator's heap. Copies of the handle all refer to the same object.
pub type Ref { internal seed: Int, internal number: Size }

pub Ref is Equal

// Handles of each kind are numbered in the order that they're made.
internal trait Numbered { sequence_number(self) -> Size uses nothing }

pub Qubit is Numbered {
  inline fn sequence_number(self) -> Size { @number }
}

pub Ref is Numbered {
  inline fn sequence_number(self) -> Size { @number }
}
