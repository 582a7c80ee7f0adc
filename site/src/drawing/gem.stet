// A stone, with its layers and flaws.
import ../rules/geometry { Edge, Vector }
import ../rules/stone { Part, Stone }
import ./paths { outline_points, points }

const toward_window = Vector { x: -0.6, y: -0.8 }

pub view Gem(stone: Stone) {
  live outline = outline_points(stone.outline)

  <g class="gem" stroke-linejoin="round">
    <polygon
      points={@outline}
      fill="#070912"
      stroke="#9db8ff"
      stroke-opacity="0.07"
      stroke-width="14"
    />
    <polygon points={@outline} fill={stone.material.tint} fill-opacity="0.4"/>
    for i, part in stone.parts key i { <Inclusion part={part}/> }
    for i, edge in stone.outline.edges key i { <Sheen edge={edge}/> }
    <polygon class="outline" points={@outline} fill="none" stroke="#dbe6ff" stroke-width="1.6"/>
  </g>
}

view Inclusion(part: Part) {
  live outline = outline_points(part.shape)

  match part.filling {
    :carbon => <polygon class="part" points={@outline} fill="#000" stroke="#7a6a58"/>
    :clear(material) => <polygon
      class="part"
      points={@outline}
      fill={material.tint}
      fill-opacity="0.75"
      stroke="#b4c2e4"
    />
  }
}

// This is only for show. It has no lines, so that it isn't taken for something that turns light.
view Sheen(edge: Edge) {
  live shine = 0.04 + 0.03 * edge.normal().dot(toward_window)
  live peak = edge.point_at(0.5) * 0.62

  <g fill="#cfe0ff">
    <polygon points={points([edge.from, edge.to, @peak])} fill-opacity={@shine * 1.5}/>
    <polygon points={points([edge.from, @peak, Vector {}])} fill-opacity={@shine * 0.6}/>
  </g>
}
