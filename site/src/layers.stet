// A box from above, once for each layer, with the list of what goes in that layer.
import icons { Icon }
import ./measures { Measured }
import ./packing { Block, Packing }
import ./runs { abridged }
import ./step_lines { lines_of }
import ./steps { Step, steps_of }
import ./swatch { Swatch, hue_of }

pub view Layers(packing: Packing) {
  live steps = steps_of(packing)

  <ol class="layers">
    for layer in 1..=packing.layer_count() {
      <Layer layer={layer} steps={@steps} inside={packing.carton.inside}/>
    }
  </ol>
  <small class="muted">
    "Layers are seen from above, and a pale border is wrap. Fill every gap."
  </small>
}

view Layer(layer: Int, steps: List<Step>, inside: Measured) {
  live own_steps = steps.filter(step => step.piece.layer == layer)
  live longest = max(inside.length, inside.width).units
  live rim = @longest / 40 + 1

  <li class="layer">
    <h4 class="eyebrow">
      "Layer {layer}" if layer == 1 { ", on the bottom" }
    </h4>
    // The drawing's unit is a hundredth of an inch.
    <svg
      viewBox="{-@rim} {-@rim} {inside.length.units + 2 * @rim} {inside.width.units + 2 * @rim}"
      role="img"
      aria-label="Layer {layer} from above"
    >
      <rect
        class="floor"
        width={inside.length.units}
        height={inside.width.units}
        stroke-width={2 * @rim}
      />
      for step in steps {
        if step.piece.layer < layer { <Footprint class="beneath" space={step.piece.space}/> }
      }
      for step in @own_steps { <Wrapped step={step} largest_text={@longest / 11}/> }
    </svg>
    <ul class="steps">
      for at, line in lines_of(steps, layer) key at {
        <li class.shared={line.steps.size > 1}>
          <Swatch item={line.item} label={abridged(line.numbers())}/>
          <div>
            <strong>{line.title()}</strong>
            <small>{line.instruction}</small>
            for sentence in line.cautions() {
              <p class="caution warning"><Icon name={icons.triangle_alert}/>{sentence}</p>
            }
          </div>
        </li>
      }
    </ul>
  </li>
}

view Wrapped(step: Step, largest_text: Int) {
  live space = step.piece.space
  live narrowest = min(@space.size().length, @space.size().width).units

  <g style.--hue="{hue_of(step.piece.item)}">
    <Footprint class="padding" space={@space}/>
    <Footprint class="bare" space={step.bare()}/>
    <text
      x={(@space.left + @space.right).units / 2}
      y={(@space.back + @space.front).units / 2}
      font-size={min(largest_text, @narrowest * 6 / 10)}
    >
      "{step.number}"
      if step.piece.item.is_upright { "↑" }
    </text>
  </g>
}

view Footprint(space: Block, ...rect) {
  <rect
    x={space.left.units}
    y={space.back.units}
    width={space.size().length.units}
    height={space.size().width.units}
    ...
  />
}
