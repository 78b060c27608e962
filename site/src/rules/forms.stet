// The forms that a letter takes in a word, by which of its neighbors it's joined to.
import json { Json }
import ./alphabet { Letter }
import ./naskh_joined
import ./shapes { Join, Shape }

pub table Form | title: Str {
  alone        | "Alone"
  initial      | "Initial"
  medial       | "Medial"
  final        | "Final"
}

pub Form is Json

pub table has_join(form: Form, side: Join) -> Bool {
  :initial or :medial | :left  => true
  :medial or :final   | :right => true
  _                   | _      => false
}

// Six letters are never joined to the one that follows.
pub table has_form(letter: Letter, form: Form) -> Bool {
  :alif or :dal or :dhal or :ra or :zay or :waw | :initial or :medial => false
  _ | _ => true
}

// One letter in one of its forms, which is what a student practices.
pub data Glyph { letter: Letter, form: Form } where has_form(letter, form)
pub Glyph is Json

pub fn alone(letter: Letter) -> Glyph { Glyph { letter, form: :alone } }

pub fn of(letter: Letter) -> List<Glyph> {
  claim every glyph: Glyph { result.has(glyph) == (glyph.letter == letter) }

  Form.all.filter(form => has_form(letter, form)).map(form => Glyph { letter, form })
}

// These are in order, by letter and then by form.
pub const all = Letter.all.flat_map(of)
pub const standing_alone = all.filter(glyph => glyph.form == :alone)
pub const joined = all.filter(glyph => glyph.form != :alone)

pub fn Glyph.title(self) -> Text {
  if @form == :alone { @letter.title } else { "{@form.title} {@letter.title}" }
}

// The same form of another letter, or Alone if that letter lacks it.
pub fn Glyph.for_letter(self, letter: Letter) -> Glyph {
  if has_form(letter, @form) { Glyph { letter, form: @form } } else { alone(letter) }
}

// The same form of the next letter that has it. The alphabet goes round from yāʾ to alif.
pub fn Glyph.next(self) -> Glyph {
  alike = all.filter(other => other.form == @form)
  alike.first_where(other => Int(other.letter) > Int(@letter)) else alike[0]
}

pub fn Glyph.shape(self) -> Shape {
  claim every side: Join {
    if has_join(@form, side) {
      result.strokes.size > 0 and any part in result.strokes[0] { part.join == side }
    }
  }

  var shape = without_joins(@letter, @form)
  edit stroke = shape.strokes[0]
  if has_join(@form, :right) { stroke.insert(0, shapes.join(:right, stroke)) }
  if has_join(@form, :left) { stroke.push(shapes.join(:left, stroke)) }
  shape
}

table without_joins(letter: Letter, form: Form) -> Shape {
  _                                 | :alone   => letter.shape
  :alif                             | _        => naskh_joined.final_alif
  :ba or :ta or :tha or :nun or :ya | :initial => naskh_joined.initial_ba
  :ba or :ta or :tha or :nun or :ya | :medial  => naskh_joined.medial_ba
  :ba or :ta or :tha                | :final   => naskh_joined.final_ba
  :jim or :hha or :kha              | :initial => naskh_joined.initial_jim
  :jim or :hha or :kha              | :medial  => naskh_joined.medial_jim
  :jim or :hha or :kha              | :final   => naskh_joined.final_jim
  :dal or :dhal                     | _        => naskh_joined.final_dal
  :ra or :zay                       | _        => naskh_joined.final_ra
  :sin or :shin                     | :initial => naskh_joined.initial_sin
  :sin or :shin                     | :medial  => naskh_joined.medial_sin
  :sin or :shin                     | :final   => naskh_joined.final_sin
  :sad or :dad                      | :initial => naskh_joined.initial_sad
  :sad or :dad                      | :medial  => naskh_joined.medial_sad
  :sad or :dad                      | :final   => naskh_joined.final_sad
  :tah or :zah                      | :initial => naskh_joined.initial_tah
  :tah or :zah                      | :medial  => naskh_joined.medial_tah
  :tah or :zah                      | :final   => naskh_joined.final_tah
  :ayn or :ghayn                    | :initial => naskh_joined.initial_ayn
  :ayn or :ghayn                    | :medial  => naskh_joined.medial_ayn
  :ayn or :ghayn                    | :final   => naskh_joined.final_ayn
  :fa or :qaf                       | :initial => naskh_joined.initial_fa
  :fa or :qaf                       | :medial  => naskh_joined.medial_fa
  :fa                               | :final   => naskh_joined.final_fa
  :qaf                              | :final   => naskh_joined.final_qaf
  :kaf                              | :initial => naskh_joined.initial_kaf
  :kaf                              | :medial  => naskh_joined.medial_kaf
  :kaf                              | :final   => naskh_joined.final_kaf
  :lam                              | :initial => naskh_joined.initial_lam
  :lam                              | :medial  => naskh_joined.medial_lam
  :lam                              | :final   => naskh_joined.final_lam
  :mim                              | :initial => naskh_joined.initial_mim
  :mim                              | :medial  => naskh_joined.medial_mim
  :mim                              | :final   => naskh_joined.final_mim
  :nun                              | :final   => naskh_joined.final_nun
  :ha                               | :initial => naskh_joined.initial_ha
  :ha                               | :medial  => naskh_joined.medial_ha
  :ha                               | :final   => naskh_joined.final_ha
  :waw                              | _        => naskh_joined.final_waw
  :ya                               | :final   => naskh_joined.final_ya
}
