// Shows where to take hold of each stone or boot that's behind the toolbar.
import icons { Icon }
import ./report { Handle }

pub view Handles(handles: List<Handle>) {
  <div class="handles">
    for handle in handles {
      <span style.left="{handle.in_window.x * 100}%" style.top="{handle.in_window.y * 100}%">
        <Icon name={if handle.kind == :boot { icons.footprints } else { icons.mountain }}/>
      </span>
    }
  </div>
}
