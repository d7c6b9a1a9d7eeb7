// How long each model of car is, in centimeters from its middle.
import ./guests { Model }
import ./steering { car_length }

// `back` and `front` are the ends of the body, and `glass` and `roof` are the ends of the windows
// and of what's between them.
pub type Shape {
  pub readonly back: Int,
  pub readonly front: Int,
  pub readonly glass: (Int, Int),
  pub readonly roof: (Int, Int),
}
  // No model is longer than the body that routes are found clear for.
  claim -car_length / 2 <= @back and @front <= car_length / 2
  claim @back < @glass.0 < @roof.0 < @roof.1 < @glass.1 < @front

pub table shape_of(model: Model) -> Shape {
  :hatchback   => Shape { back: -205, front: 205, glass: (-185, 112), roof: (-148, 52) }
  :wagon       => Shape { back: -230, front: 230, glass: (-214, 122), roof: (-190, 66) }
  :pickup      => Shape { back: -230, front: 230, glass: (-36, 128), roof: (-20, 80) }
  :sedan       => Shape { back: -228, front: 228, glass: (-152, 112), roof: (-100, 48) }
  :convertible => Shape { back: -220, front: 228, glass: (-128, 84), roof: (-120, 46) }
}
