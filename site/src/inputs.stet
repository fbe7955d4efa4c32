// The controls that the form's panels are made of.
import icons { Icon }
import ./field { Field }
import ./pool

pub fn id_of(field: Field) -> HtmlName { "field-{field.label().lower_ascii().replace(" ", "-")}" }

// A number field with a caption over it. The caption is the field's own label, unless it's given.
pub view Entry(field: Field, caption: Str? = none, hint: Str = "", placeholder: Str = "") {
  <label>
    {caption else field.label()}
    <NumberBox field={field} unit={field.unit} placeholder={placeholder}/>
    if not hint.is_empty() { <small>{hint}</small> }
  </label>
}

pub view NumberBox(field: Field, unit: Str = "", placeholder: Str = "") {
  is_wrong = pool.mistakes.any(mistake => mistake.field == field)

  <span class="input" class.wrong={is_wrong}>
    <input
      id={id_of(field)}
      aria-label={field.label()}
      aria-invalid={is_wrong}
      inputmode={if field.is_whole { "numeric" } else { "decimal" }}
      autocomplete="off"
      placeholder={placeholder}
      value={field.text_in(pool.entries)}
      on.input={pool.write(field, value)}
    />
    if not unit.is_empty() { <span class="muted">{unit}</span> }
  </span>
}

pub view AddButton(label: Str, on.add) {
  <button class="ghost add" on.click={on.add()}><Icon name={icons.plus}/>{label}</button>
}

pub view RemoveButton(label: Str, is_allowed: Bool = true, on.remove) {
  <button class="ghost icon" aria-label={label} disabled={not is_allowed} on.click={on.remove()}>
    <Icon name={icons.x}/>
  </button>
}

// A heading, and a sentence on where to find the figures under it.
pub view Group(title: Str, help: Str = "", children: view()) {
  <div class="group" role="group" aria-label={title}>
    <h3>{title}</h3>
    if not help.is_empty() { <p class="muted">{help}</p> }
    children()
  </div>
}
