// Regular tilings of the sphere, the plane and the hyperbolic plane.

pub module

import ./core/shape

pub type Geometry = shape.Geometry
pub type InvalidShape = shape.InvalidShape
pub type Shape = shape.Shape
