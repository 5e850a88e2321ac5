// The two fields in which a member says where they are, and where they hope to go.
import icons { Icon }
import widgets/combobox { Combobox }
import ../../src/job_types { ListedType }
import ./job_choices

// `from` and `to` are the ids of job types, or "" until they're chosen.
pub view MovePicker(edit from: Text, edit to: Text, types: List<ListedType>) {
  <div class="picker" role="search">
    <div class="origin"><JobPicker label="Where I am now" chosen={edit @from} types={types}/></div>
    <button
      class="ghost icon"
      aria-label="Swap the two jobs"
      on.click={(@from, @to) = (@to, @from)}
    >
      <Icon name={icons.arrow_left_right}/>
    </button>
    <div class="goal"><JobPicker label="Where I hope to go" chosen={edit @to} types={types}/></div>
  </div>
}

view JobPicker(label: Str, edit chosen: Text, types: List<ListedType>) {
  // While this is none, the field shows the chosen type's name. The focus empties the field, so
  // that another job can be typed straight away.
  var typed: Text? = none
  live chosen_name = job_choices.with_id(types, @chosen)?.label

  <label>
    <span>{label}</span>
    <Combobox
      aria-label={label}
      placeholder={@chosen_name else "Choose a job"}
      mode={:auto_highlight}
      text={@typed else @chosen_name else ""}
      options={job_choices.matching(types, @typed else "")}
      on.input={
        @typed = value
        if value.is_blank() { @chosen = "" }
      }
      on.pick={
        @chosen = value.value
        @typed = none
      }
      on.focus={@typed = ""}
      on.blur={@typed = none}
    >
      view row(option) { {option.label} }
    </Combobox>
  </label>
}
