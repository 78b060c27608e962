// The stroke models of the joined forms, drawn as in naskh.stet, whose parts they share where they
// can. These are the letters themselves. `Glyph.shape` adds the joins to the ends of the first
// stroke, so an end that takes one is on the baseline.
import ./naskh
import ./shapes { Shape, part }

const rising_stem = part(
  "stem",
  [:height, :lean],
  "Turn upward, and push straight to the top.",
  "M1 0 C0.4 0 0.25 -0.5 0.2 -1.2 C0.15 -2.4 0.1 -3.8 0 -5",
)

pub const final_alif = Shape { strokes: [[rising_stem]], seat: "stem" }

// Tāʾ and thāʾ share these with bāʾ, and so do initial and medial nūn and yāʾ.
const first_tooth = part(
  "tooth",
  [:height],
  "Pull down a short way, and turn left onto the line.",
  "M1.35 -2 C1.6 -1.55 1.8 -1.1 1.75 -0.6 C1.3 -0.2 0.7 0 0 0",
)

const middle_tooth = part(
  "tooth",
  [:height],
  "Rise to a point, and come back down to the line.",
  "M2 0 C1.3 0 1.05 -0.5 1 -1.5 C0.95 -0.5 0.7 0 0 0",
)

const last_tooth = part(
  "tooth",
  [:height],
  "Rise to a point, and come back down a little.",
  "M6.85 0 C6.2 0 6.1 -0.8 5.9 -2 C6 -1.5 6.05 -1.1 6 -0.7",
)

pub const initial_ba = Shape { strokes: [[first_tooth]], seat: "tooth" }
pub const medial_ba = Shape { strokes: [[middle_tooth]], seat: "tooth" }
pub const final_ba = Shape { strokes: [[last_tooth, naskh.long_dish]], seat: "dish" }

const low_brow = part(
  "brow",
  [:width],
  "From the left, glide down to the right.",
  "M0.2 -1.6 C0.5 -2.05 1 -2.1 1.6 -1.85 C2.5 -1.45 3.3 -1 4.2 -0.9",
)

const brow_climb = part(
  "climb",
  [],
  "Climb to the left, along where the brow will be.",
  "M5.3 0 C4.8 0 4.3 -0.35 3.8 -0.6 C3.1 -0.95 2.4 -1.4 1.6 -1.7 C1 -1.92 0.6 -1.85 0.2 -1.6",
)

const jim_foot =
  part("foot", [], "Turn back, and slide down to the line.", "M4.2 -0.9 C2.9 -0.6 1.8 0 0.2 0")

const low_jim_bowl = part(
  "bowl",
  [:depth, :width],
  "Turn back, swing far below the line, and finish to the right.",
  "M4.2 -0.9 C2.2 -0.6 0 0.4 0 2.1 C0 3.35 1.2 3.85 2.5 3.85 C3.5 3.85 4.3 3.65 5 3.25",
)

pub const initial_jim = Shape { strokes: [[low_brow, jim_foot]], seat: "foot" }
pub const medial_jim = Shape { strokes: [[brow_climb, low_brow, jim_foot]], seat: "foot" }
pub const final_jim = Shape { strokes: [[brow_climb, low_brow, low_jim_bowl]], seat: "bowl" }

const dal_back = part(
  "back",
  [:height],
  "Climb to the left, and come back down the same way.",
  "M3.5 0 C2.6 0 2.6 -1.3 1.9 -3 C2.15 -2.1 2.55 -1.3 2.5 -0.5",
)

pub const final_dal = Shape { strokes: [[dal_back, naskh.dal_foot]], seat: "foot" }

const ra_tooth = part("tooth", [], "Rise to a low point.", "M3.9 0 C3.2 0 2.95 -0.6 2.65 -1.25")

const ra_curve = part(
  "curve",
  [:height, :width],
  "Slide down through the line, and away to the left.",
  "M2.65 -1.25 C2.85 -0.8 3 -0.3 3 0.1 C3 1 2.1 2 1.3 2 C0.9 2 0.4 1.9 0 1.75",
)

pub const final_ra = Shape { strokes: [[ra_tooth, ra_curve]], seat: "curve" }

// Pieces of the paths of sīn's teeth, which meet at the bottoms of its cups.
const joined_first_tooth = "M7.4 0 C6.8 0 6.65 -0.6 6.6 -1.5 C6.5 -0.5 6.3 0 5.75 0"
const second_tooth = " C5.2 0 5 -0.5 4.95 -1.4 C4.85 -0.5 4.65 0 4.1 0"
const joined_third_tooth = " C3.5 0 3.3 -0.5 3.15 -1.4 C3.1 -0.4 2.85 0 2.15 0"

const initial_teeth = part(
  "row of teeth",
  [:width],
  "From the right, make two small cups, and come down from the third tooth.",
  "M6.4 -1.7 C6.55 -1.3 6.65 -0.95 6.65 -0.65 C6.65 -0.2 6.3 0 5.75 0"
    + second_tooth
    + joined_third_tooth,
)

const medial_teeth = part(
  "row of teeth",
  [:width],
  "Make three teeth, with a small cup between each and the next.",
  joined_first_tooth + second_tooth + joined_third_tooth,
)

const final_teeth = part(
  "row of teeth",
  [:width],
  "Rise to the first tooth, and make two small cups on the line.",
  joined_first_tooth + second_tooth + " C3.65 0 3.4 -0.45 3.15 -1",
)

pub const initial_sin = Shape { strokes: [[initial_teeth]], seat: "row of teeth" }
pub const medial_sin = Shape { strokes: [[medial_teeth]], seat: "row of teeth" }

pub const final_sin = Shape { strokes: [[final_teeth, naskh.hanging_bowl]], seat: "row of teeth" }

const base_advice = "Carry on to the left, under where the loop will be."
const sad_base = part("base", [], base_advice, "M7.15 0 C6 0 4.9 0 3.9 -0.1")

const sad_tooth =
  part("tooth", [], "Come down from the tooth to the line.", "M3.15 -1.4 C3.1 -0.4 2.8 0 1.9 0")

const sad_loop = part(
  "loop",
  [:height, :width],
  "Climb to the right, curl back along the line, and lift into a tooth.",
  "M3.9 -0.1 C4.7 -1.2 5.5 -2 6.2 -2 C6.8 -2 7.15 -1.55 7.15 -1.1 C7.15 -0.3 5.6 0 4.4 0"
    + " C3.6 0 3.3 -0.5 3.15 -1.4",
)

pub const initial_sad = Shape { strokes: [[sad_loop, sad_tooth]], seat: "loop" }

pub const medial_sad = Shape { strokes: [[sad_base, sad_loop, sad_tooth]], seat: "loop" }

pub const final_sad = Shape {
  strokes: [[sad_base, naskh.sad_loop, naskh.hanging_bowl]],
  seat: "loop",
}

const tah_base = part("base", [], base_advice, "M4.5 0 C3.3 0 2.1 0 1.1 -0.1")

const tah_loop = part(
  "loop",
  [:height, :width],
  "Climb to the right, and curl back along the line, past the loop's start.",
  "M1.1 -0.1 C1.9 -1.2 2.8 -2 3.5 -2 C4.1 -2 4.5 -1.55 4.5 -1.1 C4.5 -0.3 2.8 0 1.5 0"
    + " C1 0 0.6 0 0.25 0",
)

pub const initial_tah = Shape { strokes: [[tah_loop], [naskh.tah_stem]], seat: "loop" }

pub const medial_tah = Shape { strokes: [[tah_base, tah_loop], [naskh.tah_stem]], seat: "loop" }

pub const final_tah = Shape {
  strokes: [[tah_base, naskh.tah_loop], [naskh.tah_stem]],
  seat: "loop",
}

const open_head = part(
  "head",
  [:height, :width],
  "From the right, draw a crescent that opens to the right.",
  "M2.7 -2.4 C2.4 -2.65 2 -2.75 1.65 -2.75 C0.95 -2.75 0.4 -2.1 0.4 -1.55 C0.4 -0.9 1.1 -0.5 1.8 -0.5"
    + " C2.3 -0.5 2.9 -0.7 3.4 -0.95",
)

const ayn_foot =
  part("foot", [], "Turn back, and slide down to the line.", "M3.4 -0.95 C2.5 -0.4 1.5 0 0.4 0")

const closed_head = part(
  "head",
  [:height, :width],
  "Climb to the left, and turn sharply to draw a flat top.",
  "M3.5 0 C2.5 0 1.5 -0.9 0.75 -1.9 C1.5 -2.37 2.7 -2.37 3.5 -1.9",
)

const ayn_descent = part(
  "foot",
  [],
  "Turn sharply again, and cross your climb to close a triangle.",
  "M3.5 -1.9 C2.7 -0.8 1.75 0 0.75 0",
)

const low_ayn_bowl = part(
  "bowl",
  [:depth, :width],
  "Cross your climb, swing far below the line, and finish to the right.",
  "M3.5 -1.9 C2.5 -0.6 0.25 0.3 0.25 2 C0.25 3.1 1.35 3.6 2.55 3.6 C3.45 3.6 4.15 3.4 4.75 3",
)

pub const initial_ayn = Shape { strokes: [[open_head, ayn_foot]], seat: "foot" }
pub const medial_ayn = Shape { strokes: [[closed_head, ayn_descent]], seat: "foot" }
pub const final_ayn = Shape { strokes: [[closed_head, low_ayn_bowl]], seat: "bowl" }

// Qāf shares initial and medial fāʾ.
const fa_foot =
  part("foot", [], "Turn left, and settle on the line.", "M6 -0.7 C5.6 -0.25 5 0 4.25 0")

const seated_head = part(
  "head",
  [:height, :width],
  "Curl up to the left, and round a small loop clockwise.",
  "M6 0 C5.05 0 4.25 -0.5 4.25 -1.2 C4.25 -1.8 4.7 -2.25 5.15 -2.25 C5.65 -2.25 6 -1.8 6 -1.25",
)

const fa_descent =
  part("foot", [], "Close the loop, and settle on the line.", "M6 -1.25 C6 -0.5 5.15 0 4.25 0")

const fa_dish = part(
  "dish",
  [:width],
  "Close the loop, sweep left along the line, and turn up at the end.",
  "M6 -1.25 C6 -0.2 4 0 2.1 0 C0.8 0 0 -0.3 0 -1 C0 -1.3 0.1 -1.6 0.25 -1.9",
)

pub const initial_fa = Shape { strokes: [[naskh.fa_head, fa_foot]], seat: "foot" }
pub const medial_fa = Shape { strokes: [[seated_head, fa_descent]], seat: "foot" }
pub const final_fa = Shape { strokes: [[seated_head, fa_dish]], seat: "dish" }

const round_head = part(
  "head",
  [:height],
  "Pass under the head, and circle it clockwise.",
  "M4 0 C3.7 0 3.3 0 3 0 C2.55 0 2.3 -0.25 2.3 -0.65 C2.3 -1.3 2.7 -2 3.15 -2 C3.7 -2 4 -0.9 4 0",
)

pub const final_qaf = Shape { strokes: [[round_head, naskh.qaf_bowl]], seat: "bowl" }
pub const final_waw = Shape { strokes: [[round_head, naskh.waw_tail]], seat: "head" }

const kaf_climb = part(
  "climb",
  [],
  "Climb to the left, along where the back will be.",
  "M3.8 0 C3.1 0 3.1 -0.7 2.7 -1.35 C2.25 -2.05 1.4 -2.75 0.5 -3",
)

const kaf_back = part(
  "back",
  [:height, :width],
  "Slope down to the right, and turn back onto the line.",
  "M0.5 -3 C1.6 -2.45 2.75 -1.5 2.75 -0.8 C2.75 -0.2 1.4 0 0.25 0",
)

const kaf_bar = part(
  "bar",
  [:height, :width],
  "Lift the pen, and slant the bar down from the right to the top of the back.",
  "M4 -5 C2.8 -4.45 1.6 -3.8 0.5 -3",
)

const upstroke_advice = "Turn upward, and climb to the top of the stem."

const kaf_upstroke =
  part("climb", [], upstroke_advice, "M6 0 C5.3 0 5.1 -0.6 5.05 -1.4 C5.05 -2.6 5.1 -4.3 4.75 -5.2")

pub const initial_kaf = Shape { strokes: [[kaf_back], [kaf_bar]], seat: "back" }
pub const medial_kaf = Shape { strokes: [[kaf_climb, kaf_back], [kaf_bar]], seat: "back" }

pub const final_kaf = Shape {
  strokes: [[kaf_upstroke, naskh.kaf_stem, naskh.kaf_dish], [naskh.kaf_sign]],
  seat: "dish",
}

const lam_upstroke =
  part("climb", [], upstroke_advice, "M4.5 0 C3.8 0 3.55 -0.6 3.5 -1.4 C3.5 -2.6 3.6 -4.1 3.25 -5")

const lam_stem = part(
  "stem",
  [:height, :lean],
  "Pull straight down, and turn left onto the line.",
  "M3.25 -5 C3.35 -3.7 3.45 -2.4 3.45 -1.3 C3.45 -0.4 3 0 2.25 0",
)

pub const initial_lam = Shape { strokes: [[lam_stem]], seat: "stem" }
pub const medial_lam = Shape { strokes: [[lam_upstroke, lam_stem]], seat: "stem" }

pub const final_lam = Shape {
  strokes: [[lam_upstroke, naskh.lam_stem, naskh.lam_bowl]],
  seat: "bowl",
}

const first_knot = part(
  "head",
  [:height, :width],
  "Arch over to the right, and close a small knot along the line.",
  "M0.5 -0.3 C0.7 -1.1 1.1 -1.53 1.5 -1.53 C2 -1.53 2.25 -0.9 2.25 -0.4 C2.25 0.25 1.6 0.3 1.1 0.15"
    + " C0.7 0.05 0.4 0 0 0",
)

const middle_knot = part(
  "head",
  [:height, :width],
  "Dip just under the line, and go once round a small knot, clockwise.",
  "M2.5 0 C2.1 0 1.8 0.5 1.25 0.5 C0.7 0.5 0.45 0.1 0.45 -0.3 C0.45 -0.85 0.85 -1.25 1.3 -1.25"
    + " C1.75 -1.25 2.05 -0.85 2.05 -0.35 C2.05 0.15 1.7 0.5 1.25 0.5 C0.75 0.5 0.45 0 0 0",
)

const last_knot = part(
  "head",
  [:height, :width],
  "Go once round a small knot, clockwise, and carry on a little to the left.",
  "M2.5 0 C1.6 0 0.8 -0.1 0.8 -0.7 C0.8 -1.2 1.2 -1.6 1.65 -1.6 C2.15 -1.6 2.5 -1.1 2.5 -0.6"
    + " C2.5 0.1 1.8 0.15 1.2 0.1 C0.7 0.05 0.1 -0.1 0 0.4",
)

const mim_tail = part(
  "tail",
  [:height, :lean],
  "Let the tail fall straight down.",
  "M0 0.4 C-0.05 1.4 0.4 2.8 0.5 4.15",
)

pub const initial_mim = Shape { strokes: [[first_knot]], seat: "head" }
pub const medial_mim = Shape { strokes: [[middle_knot]], seat: "head" }

pub const final_mim = Shape { strokes: [[last_knot, mim_tail]], seat: "head" }

const nun_tooth = part("tooth", [], "Rise to a point.", "M4.5 0 C3.8 0 3.45 -0.6 3.2 -1.25")

const nun_bowl = part(
  "bowl",
  [:depth, :width],
  "Drop below the line, round a deep cup, and rise again.",
  "M3.2 -1.25 C3.4 -0.75 3.5 -0.25 3.5 0.25 C3.5 1.25 2.5 1.75 1.5 1.75 C0.5 1.75 0 1.35 0 0.55"
    + " C0 0.15 0.1 -0.25 0.3 -0.65",
)

pub const final_nun = Shape { strokes: [[nun_tooth, nun_bowl]], seat: "bowl" }

const ha_back = part(
  "back",
  [:height],
  "From the top, slope down to the right, and curl back along the line.",
  "M1.3 -3 C2.6 -2.3 3.75 -1.5 3.75 -0.7 C3.75 -0.15 3.2 0 2.7 0 C1.6 0 0.5 -0.4 0.5 -1.2",
)

const ha_eye = part(
  "eye",
  [:height],
  "Round a small loop clockwise, and come down to the line.",
  "M0.5 -1.2 C0.5 -1.8 0.95 -2.25 1.45 -2.25 C1.95 -2.25 2.2 -1.8 2.2 -1.35 C2.2 -0.5 1.2 0 0.25 0",
)

const upper_loop = part(
  "upper loop",
  [:height],
  "Curl up to the left, and round a loop clockwise, back to the line.",
  "M2.25 0 C1.2 0 0.4 -0.4 0.4 -1.1 C0.4 -1.8 0.9 -2.5 1.4 -2.5 C1.8 -2.5 2 -2.1 2 -1.7"
    + " C2 -1 1.3 -0.5 0.9 0",
)

const lower_loop = part(
  "lower loop",
  [:height],
  "Go on below the line, and round a second loop the other way, as in an 8.",
  "M0.9 0 C0.65 0.3 0.5 0.6 0.5 0.95 C0.5 1.55 0.95 2 1.45 2 C1.85 2 2.05 1.65 2.05 1.25"
    + " C2.05 0.4 1 0 0 0",
)

const ha_stem = part(
  "stem",
  [:height],
  "Turn upward, into a short stem.",
  "M3.2 0 C2.4 0 2.2 -0.9 2.15 -1.6 C2.1 -2.1 2.05 -2.6 2 -3",
)

const ha_loop = part(
  "loop",
  [:height, :width],
  "Swing down to the left, and come back to close on the stem.",
  "M2 -3 C1.1 -2.6 0 -1.9 0 -1.3 C0 -0.85 0.5 -0.75 1 -0.75 C1.5 -0.75 1.95 -0.9 2.25 -1.1",
)

pub const initial_ha = Shape { strokes: [[ha_back, ha_eye]], seat: "back" }
pub const medial_ha = Shape { strokes: [[upper_loop, lower_loop]], seat: "lower loop" }
pub const final_ha = Shape { strokes: [[ha_stem, ha_loop]], seat: "stem" }

const ya_neck = part(
  "neck",
  [:height],
  "Dip below the line, and turn back to the right.",
  "M4.5 0 C3.6 0 2.7 0.2 2.7 0.65 C2.7 1.1 4.25 0.9 4.25 1.5",
)

const ya_bowl = part(
  "bowl",
  [:depth, :width],
  "Round a wide bowl, and rise to the line on the left.",
  "M4.25 1.5 C4.25 2.1 2.9 2.6 1.7 2.6 C0.5 2.6 0 2.1 0 1.4 C0 0.9 0.1 0.4 0.4 -0.15",
)

pub const final_ya = Shape { strokes: [[ya_neck, ya_bowl]], seat: "bowl" }
