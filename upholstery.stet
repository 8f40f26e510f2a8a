// Draws a chair once, and then redraws it in any cloth. Make a View of the model and a Swatch of
// each fabric, and then call `View.dress` for each panel.

pub module

import ./src/camera
import ./src/finish
import ./src/lighting
import ./src/model
import ./src/picture
import ./src/placement
import ./src/problem
import ./src/swatch
import ./src/view

pub type Camera = camera.Camera
pub type Color = picture.Color
pub type Finish = finish.Finish
pub type Lamp = lighting.Lamp
pub type Lighting = lighting.Lighting
pub type Panel = model.Panel
pub type Picture = picture.Picture
pub type Placement = placement.Placement
pub type Problem = problem.Problem
pub type Side = picture.Side
pub type Swatch = swatch.Swatch
pub type Vertex = model.Vertex
pub type View = view.View
