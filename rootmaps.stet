// Precise stack root maps, for compilers that want a moving collector.

pub module

import ./core/frames
import ./core/tables

pub type Location = frames.Location
pub type Derived = frames.Derived
pub type Saved = frames.Saved
pub type Frame = frames.Frame
pub type FrameProblem = frames.FrameProblem

pub type TableBuilder = tables.TableBuilder
pub type Table = tables.Table
pub type BadCall = tables.BadCall
pub type CallProblem = tables.CallProblem
