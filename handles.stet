// The handles that a program keeps. A simulator never gives out the same number twice, so a handle
// to something that has been collected can't lead to anything else. Each also has its simulator's
// seed, so it equals none of the handles in a simulator with a different one.

// A qubit in one simulator. Copying the handle doesn't copy the qubit.
pub type Qubit { internal seed: Int, internal number: Size }

pub Qubit is Equal

// An object in one simulator's heap. Copies of the handle all refer to the same object.
pub type Ref { internal seed: Int, internal number: Size }

pub Ref is Equal
