// Arithmetic on bit polynomials, in which addition is exclusive-or and nothing carries.

pub module

import ./src/bit_string
import ./src/field
import ./src/modulus
import ./src/poly

pub type Poly = poly.Poly
pub type Division = poly.Division
pub type DivisionByZero = poly.DivisionByZero
pub type Bezout = poly.Bezout
pub type Factor = poly.Factor
pub type ZeroHasNoFactors = poly.ZeroHasNoFactors

pub type Field = field.Field
pub type Reduction = modulus.Reduction
pub type NotIrreducible = field.NotIrreducible

pub type BitString = bit_string.BitString
pub type ZeroIsNoRegister = poly.ZeroIsNoRegister
pub type WrongStartSize = poly.WrongStartSize
pub type ZeroHasNoPeriod = poly.ZeroHasNoPeriod
pub type UncoveredDegree = poly.UncoveredDegree
pub type NoModulusOfDegreeZero = poly.NoModulusOfDegreeZero
pub type Recovery = poly.Recovery
