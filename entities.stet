// A chunk allocator that groups simulation objects by the components that they carry.

pub module

import ./src/layout
import ./src/problem

pub type Alignment = layout.Alignment

pub type Component = layout.Component
pub type Problem = problem.Problem
