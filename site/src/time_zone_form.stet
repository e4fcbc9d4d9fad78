// The form in which a supervisor says where the store is.
import widgets/combobox
import widgets/toasts
import ../../src/time_zone

pub view TimeZoneForm(current: Text) {
  var typed = ""
  live found = Server.time_zone.matching(@typed)

  <section>
    <h2>"The store's time zone"</h2>
    <p class="muted">"Issues are dated by this clock, and pieces come free at its midnight."</p>
    // allow(unchecked-edit): It has one field, which the supervisor means to replace.
    <form
      class="row small-form"
      on.submit={
        await Server.time_zone.change(form)
        toasts.show("The time zone is saved.", kind: :success)
      }
    >
      <div>
        <combobox.SearchableSelect
          aria-label="Time zone"
          name="name"
          initial={as_option(current)}
          options={@found.map(names => names.map(as_option))}
          on.search={@typed = value}
          required
        />
      </div>
      <button>"Set time zone"</button>
    </form>
  </section>
}

fn as_option(name: Text) -> combobox.Option { combobox.Option { value: name, label: name } }
