// What light does where two materials meet.
import ./spectrum { Brightness, Color }

// Refractive indexes are in thousandths. Green's is the real one, and each color's is `spread` more
// than the last. The spreads are far wider than nature's, or the colors wouldn't part on a screen.
pub table Material | label: Str    | green_index: Int | spread: Int | tint: Literal {
  air              | "air"         | 1000             | 0           | "#05060c"
  quartz           | "quartz"      | 1550             | 30          | "#4a4462"
  glass            | "flint glass" | 1620             | 34          | "#33505c"
  tourmaline       | "tourmaline"  | 1640             | 32          | "#1c5c40"
  sapphire         | "sapphire"    | 1770             | 38          | "#203c8c"
  garnet           | "garnet"      | 1890             | 50          | "#741f3a"
  zircon           | "zircon"      | 1950             | 48          | "#6b4c1e"
  diamond          | "diamond"     | 2420             | 62          | "#41567a"
}

pub fn Material.index(self, color: Color) -> Int {
  claim 1000 <= result <= 3000

  @green_index + @spread * (Int(color) - Int(Color.green))
}

// A sine is in millionths.
const sine_scale = 1_000_000

pub type Sine = Int where 0 <= it <= sine_scale

// One color meeting a facet. Its angle is measured from head-on, so a shallow ray has a large sine.
pub data Meeting { color: Color, from: Material, to: Material, sine: Sine }

pub data Split { reflected: Brightness, passed: Brightness }

pub fn to_sine(value: F64) -> Sine {
  (value.abs() * F64(sine_scale)).round().to_int_clamped(0, sine_scale)
}

// By Snell's law, light gets through only if the sine of its angle on the far side is less than 1.
pub fn Meeting.can_escape(self) -> Bool {
  @sine * @from.index(@color) < sine_scale * @to.index(@color)
}

pub fn Meeting.split(self, brightness: Brightness) -> Split {
  claim result.reflected + result.passed == brightness
  claim (result.passed > 0) == (brightness > 0 and @can_escape())

  if not @can_escape() { return Split { reflected: brightness, passed: 0 } }
  share = (@reflectance() * 10_000.0).round().to_int_clamped(0, 9_999)
  reflected = brightness * share / 10_000
  Split { reflected, passed: brightness - reflected }
}

// The share of unpolarized light that's reflected, by Fresnel's equations.
fn Meeting.reflectance(self) -> F64 {
  (ratio, near, far) = (@index_ratio(), @near_cosine(), @far_cosine())
  across = (ratio * near - far) / (ratio * near + far)
  along = (ratio * far - near) / (ratio * far + near)
  (across * across + along * along) / 2.0
}

pub fn Meeting.index_ratio(self) -> F64 { F64(@from.index(@color)) / F64(@to.index(@color)) }
pub fn Meeting.far_cosine(self) -> F64 { cosine_of(@near_sine() * @index_ratio()) }
pub fn Meeting.degrees(self) -> F64 { @near_sine().asin().to_degrees() }

fn Meeting.near_sine(self) -> F64 { F64(@sine) / F64(sine_scale) }
fn Meeting.near_cosine(self) -> F64 { cosine_of(@near_sine()) }
fn cosine_of(sine: F64) -> F64 { max(0.0, 1.0 - sine * sine).sqrt() }

// These are the things that a player learns to rely on, and a slip in `can_escape` would break one.
pub proof fn traps_make_sense(meeting: Meeting, sine: Sine, color: Color) {
  // Light that comes head-on always gets through.
  claim if meeting.sine == 0 { meeting.can_escape() }

  // Light can always get in from the air, unless it runs along the facet.
  claim if meeting.from == :air and meeting.sine < sine_scale { meeting.can_escape() }

  // No stone lets light out into the air at 45° or more.
  claim if meeting.from != :air and meeting.to == :air and meeting.sine >= 707_107 {
    not meeting.can_escape()
  }

  // If a ray is trapped, so is any shallower one.
  claim if not meeting.can_escape() and sine >= meeting.sine {
    not Meeting { ..meeting, sine }.can_escape()
  }

  // If a color can't get out into the air, nor can any that's nearer to violet.
  claim if not meeting.can_escape() and meeting.to == :air and Int(color) >= Int(meeting.color) {
    not Meeting { ..meeting, color }.can_escape()
  }
}
