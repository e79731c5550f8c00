// The design that's being worked on. Other files change it only through the functions here.
import ./building { Building }
import ./design
import ./shape { Shape }

var kept = design.office

// The shape that a drag has got to. It shows everywhere, but isn't kept until the drag ends.
var draft: Shape? = none

pub live kept_shape = @kept.shape
pub live shape = @draft else @kept_shape
pub live building = @kept.building

pub fn preview(drawn: Shape) { @draft = drawn }

pub fn drop_preview() { @draft = none }

pub fn keep_preview() {
  if @draft is some(drawn) { set_shape(drawn) }
}

pub fn set_shape(drawn: Shape) {
  @draft = none
  @kept.shape = drawn
}

pub fn set_building(changed: Building) { @kept.building = changed }
