// The field for today's site, which offers the earlier ones.
import text_search
import unicode
import widgets/combobox
import ../pantry
import ../rules/site { Site, SiteName, max_name_length }

pub view SiteField() {
  // What has been typed, until it's accepted.
  var draft: Text? = none

  live sites = pantry.earlier.site_names()
  live typed = Text(unicode.trim(@draft else ""))
  live is_too_long = @typed.char_count() > max_name_length

  fn choose(name: SiteName?) {
    @draft = none
    pantry.choose_site(name)
  }

  fn accept_draft() {
    if @draft is none or @is_too_long { return }

    name = SiteName.of(@typed)
    if name == pantry.today.site?.name { @draft = none } else { choose(name) }
  }

  <form on.submit={accept_draft()}>
    <label for="site">"Site"</label>
    <combobox.Combobox
      id="site"
      aria-describedby="site-hint"
      aria-invalid={@is_too_long}
      text={@draft else pantry.today.site?.name else ""}
      options={@sites.filter(name => text_search.contains(name, @typed))}
      no_options=""
      popup_label="Earlier sites"
      on.input={@draft = value}
      on.pick={choose(value)}
      on.blur={accept_draft()}
    >
      view row(name) { {name} }
    </combobox.Combobox>
    if @is_too_long {
      <small id="site-hint" class="danger" role="alert">
        "Not saved. Use at most {max_name_length} characters."
      </small>
    } else {
      <small id="site-hint" class="muted" role="status">{describe_plan(pantry.today.site)}</small>
    }
  </form>
}

fn describe_plan(site: Site?) -> Text {
  days = site?.days.size else return "Name it to plan from its past days."
  if days == 0 { return "No past day here to plan from yet." }
  "Planning from {days.with_noun("past day", "past days")}."
}
