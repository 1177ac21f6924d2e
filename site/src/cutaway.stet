// An open box with its near walls cut away, and a slider that packs it a piece at a time.
import ./isometric {
  Slice, back_to_front, edges, front_face, outline, project, right_face, top_face,
}
import ./measures { Inches, Measured }
import ./packing { Block, Packing }
import ./steps { steps_of }
import ./swatch { hue_of }

pub view Cutaway(packing: Packing, label: Str) {
  var shown = Int(packing.pieces.size)

  live slices = back_to_front(steps_of(packing))
  live room = room_in(packing.carton.inside)
  live flap = min(@room.right, @room.front).div(4, :down)

  task show_all {
    restart on packing

    @shown = packing.pieces.size
  }

  <figure class="cutaway">
    <svg viewBox={frame(@room, @flap)} role="img" aria-label="Inside {label}">
      <FarWalls room={@room} flap={@flap}/>
      for slice in @slices key (slice.step.number, slice.bottom) {
        <Wrapped
          slice={slice}
          is_packed={slice.step.number <= @shown}
          largest_text={(@room.right + @room.front).units / 18}
        />
      }
      <polygon class="near-wall" points={front_face(@room)}/>
      <polygon class="near-wall" points={right_face(@room)}/>
    </svg>
    if packing.pieces.size > 1 {
      <figcaption class="screen-only">
        <input
          type="range"
          aria-label="Pieces shown in {label}"
          min="0"
          max={packing.pieces.size}
          value={edit @shown}
        />
        <span>"{@shown} of {packing.pieces.size} packed"</span>
      </figcaption>
    }
  </figure>
}

fn room_in(inside: Measured) -> Block {
  Block {
    left: 0.0,
    right: inside.length,
    back: 0.0,
    front: inside.width,
    bottom: 0.0,
    top: inside.height,
  }
}

// The view box that holds the room and its two open flaps.
fn frame(room: Block, flap: Inches) -> Text {
  left = project(-flap, room.front, 0.0).x
  right = project(room.right, -flap, 0.0).x
  top = project(0.0, -flap, room.top + flap.div(2, :down)).y
  bottom = project(room.right, room.front, 0.0).y
  "{left} {top} {right - left} {bottom - top}"
}

view FarWalls(room: Block, flap: Inches) {
  (right, front, rim, tip) = (room.right, room.front, room.top, room.top + flap.div(2, :down))

  <g class="carton">
    <polygon class="top" points={top_face(Block { ..room, top: 0.0 })}/>
    <polygon class="front" points={front_face(Block { ..room, front: 0.0 })}/>
    <polygon class="right" points={right_face(Block { ..room, right: 0.0 })}/>
    <polygon
      class="top"
      points={outline([(0.0, 0.0, rim), (right, 0.0, rim), (right, -flap, tip), (0.0, -flap, tip)])}
    />
    <polygon
      class="top"
      points={outline([(0.0, 0.0, rim), (0.0, front, rim), (-flap, front, tip), (-flap, 0.0, tip)])}
    />
  </g>
}

// Paper has no slider, so a piece is printed even if it isn't packed yet.
view Wrapped(slice: Slice, is_packed: Bool, largest_text: Int) {
  live space = slice.step.piece.space
  live bare = slice.step.bare()
  live middle = project(
    (@bare.left + @bare.right).div(2, :down),
    (@bare.back + @bare.front).div(2, :down),
    @bare.top,
  )
  live narrowest = min(@space.size().length, @space.size().width).units

  <g class="piece" class.packed={is_packed} style.--hue="{hue_of(slice.step.piece.item)}">
    <Solid class="bare" block={@bare} slice={slice}/>
    <Solid class="padding" block={@space} slice={slice}/>
    if slice.bottom < @bare.top <= slice.top {
      <text x={@middle.x} y={@middle.y} font-size={min(largest_text, @narrowest * 6 / 10)}>
        "{slice.step.number}"
      </text>
    }
  </g>
}

// As much of the block as is in the slice. A cut has no face or edge, so that it doesn't show.
view Solid(block: Block, slice: Slice, ...g) {
  live part = Block {
    ..block,
    bottom: max(block.bottom, slice.bottom),
    top: min(block.top, slice.top),
  }

  <g ...>
    if @part.bottom < @part.top {
      <polygon class="front" points={front_face(@part)}/>
      <polygon class="right" points={right_face(@part)}/>
      if @part.top == block.top { <polygon class="top" points={top_face(block)}/> }
      <path d={edges(block, @part.bottom, @part.top)}/>
    }
  </g>
}
