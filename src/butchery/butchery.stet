// Models the competing ways to butcher a carcass.

pub module

import ./batch_reports
import ./batch_sheets
import ./batches
import ./carcasses
import ./file_lines
import ./pieces
import ./plan_files
import ./plans
import ./pools
import ./price_sheets
import ./prices
import ./reports
import ./totals
import ./tree_files
import ./trees
import ./valuations
import ./weight_sheets
import ./weights
import ./yields

pub type Tree = trees.Tree
pub type TreeError = trees.TreeError

pub type Plan = plans.Plan
pub type PlanError = plans.PlanError
pub type Clash = plans.Clash

pub type Amount = weights.Amount
pub type Weight = weights.Weight
pub type Percent = weights.Percent
pub type Share = weights.Share
pub type Tolerance = weights.Tolerance

pub type Balance = pieces.Balance
pub type Parts = pieces.Parts
pub type Verdict = pieces.Verdict
pub type Totals = totals.Totals

pub type Carcass = carcasses.Carcass
pub type Measure = carcasses.Measure
pub type RecordError = carcasses.RecordError

pub type Report = reports.Report
pub type Row = reports.Row

pub type Price = prices.Price
pub type PriceList = prices.PriceList
pub type PriceError = prices.PriceError
pub type Valuation = valuations.Valuation
pub type Money = valuations.Money

pub type Batch = batches.Batch
pub type TagError = batches.TagError
pub type BatchReport = batch_reports.BatchReport
pub type TaggedReport = batch_reports.TaggedReport
pub type PooledRow = batch_reports.PooledRow
pub type Pool = pools.Pool
pub type TaggedYield = pools.TaggedYield
pub type Yield = yields.Yield

pub type FileError = file_lines.FileError
pub type WeightsFile = batch_sheets.WeightsFile
pub type BatchFileError = batch_sheets.BatchFileError

// Reads a cuts file, which lists the muscles, and then the carcass with its cuts indented below it.
pub fn read_tree(text: Str) -> Tree fails FileError { tree_files.read_tree(text) }

// Reads a plan file, which names a cut on each line, and has to name at least one.
pub fn read_plan(take tree: Tree, text: Str) -> Plan fails PlanError {
  plan_files.read_plan(tree, text)
}

// Reads CSV that has the columns cut and weight, and perhaps trim and moisture.
pub fn read_weights(take plan: Plan, text: Str) -> Carcass fails FileError {
  weight_sheets.read_weights(plan, text)
}

// Reads CSV that has just the columns cut and price. It may price any cut in the tree.
pub fn read_prices(take tree: Tree, text: Str) -> PriceList fails FileError {
  price_sheets.read_prices(tree, text)
}

// Reads weights files that may also have the column carcass, with each row's tag. A file without it
// is one carcass, whose tag is the file's name.
pub fn read_batch(take plan: Plan, weights: [WeightsFile]) -> Batch fails BatchFileError {
  batch_sheets.read_batch(plan, weights)
}
