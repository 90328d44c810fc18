// A chunk allocator that groups simulation objects by the components that they carry.

pub module

import ./src/batch
import ./src/copies
import ./src/directory
import ./src/layout
import ./src/pool
import ./src/problem
import ./src/scene

pub type Pool = pool.Pool
pub type Scene = scene.Scene
pub type Handle = directory.Handle
pub type Batch = batch.Batch
pub type Copies = copies.Copies
pub type Mix = pool.Mix
pub type Component = layout.Component
pub type Alignment = layout.Alignment
pub type ChunkSize = layout.ChunkSize
pub type PoolNumber = layout.PoolNumber
pub type Problem = problem.Problem
