// Finds deadlocks among tasks on different nodes.

pub module

import ./src/waits

pub type Stamp = waits.Stamp

pub type NodeId = waits.NodeId
pub type Task = waits.Task
pub type WaitId = waits.WaitId
pub type Need = waits.Need
