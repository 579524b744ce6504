// A service that keeps many forms in one heap, and replaces a few of them now and then.
import cyclemerge { ObjectHeap, Ref, Report, Type }
import random { Rng }
import ../support/objects { follow }

const question_count = 5000

type Question { label: Text, rule: Text, hint: Text }

// The question of each field of each section.
type Design { sections: List<List<Int>>, field_count: Int }

type Types { owner: Type, form: Type, section: Type, field: Type, text: Type }

pub type Service {
  pub readonly heap: ObjectHeap,
  types: Types,
  pub readonly owners: List<Ref>,
  questions: List<Question>,
  designs: List<Design>,
  rng: Rng,
  forms_built: Int = 0,
}

pub fn Service.new(design_count: Size) -> Service {
  var heap = ObjectHeap.new(1), rng = random.new(1)
  types = Types {
    owner: heap.define("owner", :mutable),
    form: heap.define("form", :value),
    section: heap.define("section", :value),
    field: heap.define("field", :value),
    text: heap.define("text", :value),
  }

  questions = List.filled_by(question_count, _ => Question {
    label: any_text(edit rng),
    rule: any_text(edit rng),
    hint: any_text(edit rng),
  })

  designs = List.filled_by(design_count, _ => any_design(edit rng))
  Service { heap, types, owners: [], questions, designs, rng }
}

fn any_text(edit rng: Rng) -> Text {
  List.filled_by(10 + rng.below(71), _ => u8(Int('a') + rng.below(26))).into_text_lossy()
}

fn any_design(edit rng: Rng) -> Design {
  sections = List.filled_by(
    4 + rng.below(9),
    _ => List.filled_by(3 + rng.below(10), _ => rng.below(question_count)),
  )
  Design { field_count: sections.sum(fields => fields.size), sections }
}

// Adds forms, each of which hangs from its own mutable root.
pub fn Service.load(edit self, count: Size) {
  for number in 0..count {
    form = @add_form()
    @owners.push(@heap.add(@types.owner, u32(number).le_bytes(), [form]))
  }
}

pub fn Service.replace_forms(edit self, count: Size) {
  for _ in 0..count {
    form = @add_form()
    @heap.set_link(@owners[@rng.below(@owners.size)], 0, form)
  }
}

pub fn Service.collect(edit self) -> Report { @heap.collect(edit @owners) }

// Reads every field's label, and returns a sum that depends on each.
pub fn Service.read_labels(self) -> Int {
  var sum = 0
  for owner in @owners {
    form = follow(@heap, owner, 0)
    for s in 0..@heap.link_count(form) {
      section = follow(@heap, form, s)
      for f in 1..@heap.link_count(section) {
        label = @heap.bytes(follow(@heap, follow(@heap, section, f), 1))
        sum += label.size + Int(label[0])
      }
    }
  }

  sum
}

// One form in ten has a label that no other has.
fn Service.add_form(edit self) -> Ref {
  design = @designs[@rng.below(@designs.size)]
  var fields_until_own_label = if @rng.below(10) == 0 { @rng.below(design.field_count) } else { -1 }
  @forms_built += 1

  form = @heap.add_draft(@types.form, "", design.sections.size)
  for s, fields in design.sections {
    section = @heap.add_draft(@types.section, "", 1 + fields.size)
    @heap.set_link(section, 0, form)
    for f, number in fields {
      question = @questions[number]
      label = if fields_until_own_label == 0 {
        @heap.add(@types.text, "A question for form {@forms_built} alone")
      } else {
        @heap.add(@types.text, question.label)
      }

      fields_until_own_label -= 1
      rule = @heap.add(@types.text, question.rule)
      hint = @heap.add(@types.text, question.hint)
      @heap.set_link(section, 1 + f, @heap.add(@types.field, "", [section, label, rule, hint]))
    }

    @heap.freeze(section)
    @heap.set_link(form, s, section)
  }

  @heap.freeze(form)
  form
}
