// A field of chips for skills or topics, which offers those that the class already has.
import unicode
import widgets/combobox { MultiSelect, Option }
import ../formats/intake { respelled }

pub view NamePicker(label: Str, chosen: [Text], known: [Text], on.change: List<Text>) {
  var search = ""
  live matches = known.filter(name => unicode.name_key(name).contains(unicode.name_key(@search)))

  <div class="picker">
    <span aria-hidden="true">{label}</span>
    <MultiSelect
      aria-label={label}
      placeholder="Add…"
      allows_custom={true}
      chosen={chosen.map(as_option)}
      options={@matches.map(as_option)}
      on.search={@search = value}
      on.change={on.change(respelled(value.map(option => option.value), known))}
    />
  </div>
}

fn as_option(name: Text) -> Option { Option { value: name, label: name } }
