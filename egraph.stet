// An e-graph, which holds many equal forms of an expression at once and finds the cheapest.

pub module

import scan
import ./core/costs
import ./core/expr

pub type Expr = expr.Expr
pub type Term = expr.Term
pub type TermError = expr.TermError
pub type ParseError = scan.ParseError
pub type Costs = costs.Costs
pub type CostOverflow = costs.CostOverflow
