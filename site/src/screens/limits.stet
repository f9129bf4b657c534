// The sizes and tolerances that the depot works to.
import router
import ../depot
import ../rules/settings { Refusal, Setting, Typed }
import ./confirmation { confirm_saved }
import ./frame { Frame }

pub view LimitsScreen() at "/limits" in Frame {
  <title>"Limits · Wheel Wear Book"</title>
  <header>
    <hgroup>
      <h1>"Limits"</h1>
      <p>
        "Every forecast and plan follows these. The ones that come with the book are only examples, so enter your own."
      </p>
    </hgroup>
  </header>
  for fault in settings.faults_in(depot.limits) key fault.setting.name {
    <p class="alert warning">
      "{fault.reason} While they're equal, a car that's due can be planned as “Nothing to cut”."
    </p>
  }
  <LimitsForm/>
}

view LimitsForm() {
  var typed = Typed.of(depot.limits)
  var refusal: Refusal? = none
  live is_changed = @typed != Typed.of(depot.limits)

  // The limits can also be changed by Undo, or in another tab.
  task follow_the_book {
    restart on depot.limits

    revert()
  }

  task guard_the_typing {
    run while @is_changed

    await router.ask_before_leaving("Leave without saving these limits?")
  }

  fn revert() { (@typed, @refusal) = (Typed.of(depot.limits), none) }

  fn save() {
    limits = @typed.limits() catch refused {
      Window.focus(refused.setting.name)
      @refusal = refused
      return
    }

    depot.set_limits(limits)
    revert()
    confirm_saved("The limits are saved.")
  }

  <form class="limits" on.submit={save()} on.input={@refusal = none}>
    for group in groups key group.title {
      <section>
        <div><h2>{group.title}</h2><p class="muted">{group.help}</p></div>
        <div class="fields">
          for setting in group.settings {
            // allow(old-index): Each setting has a fixed place in the list.
            <Field
              setting={setting}
              text={edit @typed.texts[Int(setting)]}
              is_refused={@refusal?.setting == setting}
            />
          }
        </div>
      </section>
    }
    if @refusal is some(refused) { <p class="alert danger" role="alert">{refused.reason}</p> }
    <footer>
      <button type="button" disabled={not @is_changed} on.click={revert()}>
        "Discard changes"
      </button>
      <button class="primary" disabled={not @is_changed}>"Save the limits"</button>
    </footer>
  </form>
}

view Field(setting: Setting, edit text: Text, is_refused: Bool) {
  <label>
    {setting.label}
    <span class="input">
      <input
        id={setting.name}
        aria-label={setting.label}
        inputmode="decimal"
        aria-invalid={is_refused}
        value={edit @text}
      />
      <span>{setting.unit()}</span>
    </span>
  </label>
}

data Group { title: Text, help: Text, settings: List<Setting> }

const groups: List<Group> = [
  Group {
    title: "Diameter",
    help: "No cut takes a wheel below the scrap size. If one would have to, its wheelset is replaced.",
    settings: [:new_diameter, :scrap_diameter],
  },
  Group {
    title: "Flange thickness",
    help: "A wheel is due at the lathe when its flange, the rim that guides it, wears down to the thinnest size. A gauge can miss slow wear, so no flange is forecast to thin by less than the least wear. Enter 0 to turn that off.",
    settings: [:full_flange, :thinnest_flange, :least_flange_wear],
  },
  Group {
    title: "The lathe",
    help: "A flange is made thicker by cutting the tread down. Enter the diameter that goes for each millimeter won back. The lightest cut covers every cut, whether it's to reshape, for damage or to match, on spares and new wheelsets too.",
    settings: [:cut_ratio, :lightest_cut],
  },
  Group {
    title: "Differences in service",
    help: "A car is due at the lathe when two of its diameters drift this far apart.",
    settings: [:service_axle, :service_bogie, :service_car],
  },
  Group {
    title: "Differences off the lathe",
    help: "A plan brings every pair of wheels within these. Tighter ones cost more metal, and leave more room for wear.",
    settings: [:lathe_axle, :lathe_bogie, :lathe_car],
  },
]
