// Each item has a color, which is the same in every list and drawing.
import ./goods { Item }

// Steps of the golden angle keep the hues of neighboring ids far apart.
pub fn hue_of(item: Item) -> Int { (item.id * 137 + 100) % 360 }

pub view Swatch(item: Item, label: Str = "") {
  <span class="swatch" style.--hue="{hue_of(item)}">{label}</span>
}
