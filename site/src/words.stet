// An aim is written the same way everywhere, so that a hint can be matched against the sliders.
import ./rules/aim { Aim }
import ./rules/stone { Stone }

pub fn entry_words(aim: Aim, stone: Stone) -> Text {
  "facet {aim.facet(stone) + 1}, {(aim.share_along_facet() * 100.0).to_fixed(0)}% along"
}

pub fn angle_words(aim: Aim) -> Text { "{aim.degrees().to_fixed(1)}°" }

pub fn aim_words(aim: Aim, stone: Stone) -> Text {
  "{entry_words(aim, stone)}, at {angle_words(aim)}"
}
