// Measures where the controls are on the page just now. style.css decides that, and layout.stet
// works out what follows from it.
import page
import shading { vec2 }
import ./layout { Area, Layout }

// This is in the page's pixels, which may differ from those that are drawn.
pub fn measure() -> Layout {
  picture = page.rect("#stream") else panic("the canvas isn't on the page yet")
  Layout {
    size: vec2(F32(picture.width), F32(picture.height)),
    dock: area_of(".dock", picture) else panic("the dock isn't on the page yet"),
    toolbar: area_of(".toolbar", picture) else panic("the toolbar isn't on the page yet"),
    card: area_of(".portrait", picture),
  }
}

fn area_of(selector: Str, picture: page.Rect) -> Area? {
  box = try page.rect(selector)
  (left, top) = (F32(box.x - picture.x), F32(box.y - picture.y))
  Area { left, top, right: left + F32(box.width), bottom: top + F32(box.height) }
}
