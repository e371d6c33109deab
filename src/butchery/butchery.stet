// Models the competing ways to butcher a carcass.

pub module

import ./trees

pub type Tree = trees.Tree
pub type TreeError = trees.TreeError
