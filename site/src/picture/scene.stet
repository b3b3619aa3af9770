// Paints one frame, from the sea floor up.
import browser
import ../animal/ring { Spot }
import ../tank { Tank }
import ./anatomy
import ./camera { Clearing }
import ./figure { Figure }
import ./dyes { Dyes }
import ./lights
import ./morsels
import ./solids
import ./water { Backdrop }

// It holds whatever can be made once and used in every frame.
pub type Painter {
  pen: CanvasRenderingContext2D,
  dyes: Dyes,
  backdrop: Backdrop,
  halo: CanvasGradient,
}

pub fn Painter.new(pen: CanvasRenderingContext2D) -> Painter {
  Painter { pen, dyes: Dyes(pen), backdrop: Backdrop(), halo: lights.make_halo(pen) }
}

pub fn Painter.paint(self, tank: Tank, clearing: Clearing, marker: Spot?) {
  figure = Figure(tank, clearing)
  camera = figure.camera
  @backdrop.paint(@pen, figure, tank.seconds())
  lights.paint_glints(@pen, camera, tank.wake.glints, tank.blend)
  pieces = anatomy.pieces(figure, tank.slug.skin.trust, tank.seconds())
  solids.paint(@pen, @dyes, pieces, camera.scale())
  lights.paint_nerves(@pen, @halo, figure, tank.slug.nerves)
  lights.paint_flashes(@pen, figure, tank.wake.flashes, tank.blend)
  morsels.paint(@pen, camera, tank.food.morsels, F64(tank.ticks) + tank.blend)
  morsels.paint_meals(@pen, figure, tank.wake.meals, tank.blend)
  if marker is some(spot) { lights.paint_marker(@pen, figure, spot) }
}
