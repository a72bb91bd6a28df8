// Fields that several forms share.
import widgets/combobox
import ../journey { Ends, Journey }
import ../rules/countries

pub view CountryField(label: Str, edit name: Text) {
  // A code such as GE is spelled out, so that the adviser sees which country it was taken for.
  fn spell_out() {
    if countries.named(@name) is some(country) {
      @name = country.label
    } else if countries.matching(@name) is [only] {
      @name = only.label
    }
  }

  <label>
    {label}
    <combobox.Combobox
      text={@name}
      options={countries.matching(@name)}
      mode={:auto_highlight}
      no_options="No such country"
      placeholder="Country"
      on.input={@name = value}
      on.pick={@name = value.label}
      on.blur={spell_out()}
    >
      view row(country) { {country.label} }
    </combobox.Combobox>
  </label>
}

pub view JourneyFields(edit typed: Journey, choices: [Ends] = Ends.all) {
  <div class="segmented" role="group" aria-label="Ends of the journey">
    for ends in choices {
      <button type="button" aria-pressed={@typed.ends == ends} on.click={@typed.ends = ends}>
        {ends.label}
      </button>
    }
  </div>
  if @typed.ends != :arrival {
    <div class="field-pair">
      <CountryField label="Departure from" name={edit @typed.from}/>
      <label>
        "Departure date" <input type="date" id="departure-date" value={edit @typed.leaves}/>
      </label>
    </div>
  }
  if @typed.ends != :departure {
    <div class="field-pair">
      <CountryField label="Arrival in" name={edit @typed.to}/>
      <label>"Arrival date" <input type="date" value={edit @typed.lands}/></label>
    </div>
  }
}

pub view Problem(message: Text?) {
  if message is some(text) { <p class="alert danger" role="alert">{text}</p> }
}
