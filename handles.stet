// The handles that a program keeps. A simulator never gives out the same number twice, so a handle
// to something that has been collected can't lead to anything else.

// A qubit in one simulator. Copying the handle doesn't copy the qubit.
pub type Qubit { internal number: Size }

pub Qubit is Equal
