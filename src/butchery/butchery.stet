// Models the competing ways to butcher a carcass.

pub module

import ./plans
import ./trees

pub type Tree = trees.Tree
pub type TreeError = trees.TreeError

pub type Plan = plans.Plan
pub type PlanError = plans.PlanError
pub type Clash = plans.Clash
