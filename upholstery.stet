// Draws a chair once, and then redraws it in any cloth.

pub module

import ./src/picture
import ./src/problem
import ./src/swatch

pub type Color = picture.Color
pub type Picture = picture.Picture
pub type Problem = problem.Problem
pub type Side = picture.Side
pub type Swatch = swatch.Swatch
