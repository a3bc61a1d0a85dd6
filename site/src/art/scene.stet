// The whole picture, drawn from a plain description of it.
import browser

import ../rules/plan { Approach, Drill }
import ./aviary
import ./bird { Pose }
import ./land
import ./paint { height, width }
import ./props
import ./sky { Sky }
import ./volunteer

pub data Scene {
  sky: Sky,
  owls: List<Pose>,
  mice: Int,
  approach: Approach,
  drill: Drill? = none,
  // From 0 while the door is shut to 1 when it's wide open.
  door: F64 = 0.0,
  caption: Text = "",
}

pub fn draw(pen: CanvasRenderingContext2D, scene: Scene, seconds: F64) {
  scale = F64(pen.canvas.width) / width
  pen.set_transform(scale, 0, 0, scale, 0, 0)
  pen.clear_rect(0, 0, width, height)

  land.draw(pen, scene.sky.time_of_year)
  aviary.draw(pen, scene.door, scene.sky.time_of_year == :winter)
  land.draw_grass(pen, scene.sky, seconds)
  scene.sky.shade(pen, 0.9)

  // She's shaded less than her surroundings, since a barn owl seems to shine in the dark.
  props.draw_ration(pen, scene.mice)
  if scene.drill is some(drill) { props.draw_drill(pen, drill, seconds) }
  for pose in scene.owls { bird.draw(pen, pose, seconds) }
  scene.sky.shade(pen, 0.2)
  scene.sky.draw_behind(pen, seconds)
  volunteer.draw(pen, scene.approach, scene.sky.time_of_year == :spring, seconds)
  scene.sky.draw_falling(pen, seconds)

  pen.font = "italic 30px Georgia, serif"
  pen.text_align = :center
  pen.fill_style = "#f3ecdc"
  pen.fill_text(scene.caption, width / 2.0, 52)
}
