// Who the client is, and what's being asked.
import icons { Icon }
import ../desk
import ../dialogs
import ../journey { Journey }
import ../wording

pub view Heading() {
  <header>
    <hgroup>
      <h1>{desk.file.client}</h1>
      <p id="question">"Are there {wording.question(desk.file.rule)}?"</p>
      <p id="terms">{wording.terms(desk.file.period, desk.file.rule)}</p>
    </hgroup>
    <div class="row no-print">
      <button on.click={dialogs.open(:details)}>
        <Icon name={icons.calendar_range}/>"Client and period"
      </button>
      <button on.click={dialogs.open(:counting_rule)}>
        <Icon name={icons.sliders_horizontal}/>"Counting rule"
      </button>
      <button on.click={dialogs.open(:tax_year(desk.file.tax_year?.year))}>
        <Icon name={icons.landmark}/>"Tax year"
      </button>
      <button on.click={dialogs.open(:pasting)}>
        <Icon name={icons.clipboard_paste}/>"Paste rows"
      </button>
      <button class="primary" on.click={dialogs.open(:travel(:diary, Journey {}))}>
        <Icon name={icons.plus}/>"Add travel"
      </button>
    </div>
  </header>
}
