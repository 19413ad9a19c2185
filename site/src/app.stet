// The Recovery Promise Register: the page's frame, and which screen it shows.
import icons { Icon }
import widgets/dialog
import widgets/shortcuts
import widgets/toasts
import widgets/tooltips
import ./parts/future_dates { FutureDatesWarning }
import ./parts/tools { Tools }
import ./parts/what_if { WhatIfBanner }
import ./rules/register { Register }
import ./rules/system { SystemId }
import ./screens/board { Board }
import ./screens/departments { Departments }
import ./screens/dependency_map { DependencyMap }
import ./screens/system_page { SystemPage }
import ./screens/systems { NewSystemForm, Systems }
import ./screens/timeline { Timeline }
import ./screens/welcome { RegisterNotice, Welcome }
import ./store

// Nothing is removed from the register until the planner has said yes.
claim before Register.remove_system(_) { dialog.confirm returned true }
claim before Register.remove_department(_) { dialog.confirm returned true }
claim before Register.remove_promise(_) { dialog.confirm returned true }
claim before Register.remove_rehearsal(_, _, _) { dialog.confirm returned true }

claim before store.replace_register(_) {
  dialog.confirm returned true or store.has_own_work returned false
}

table Screen  | title: Str    | icon: icons.Drawing {
  promises    | "Promises"    | icons.clipboard_check
  timeline    | "Timeline"    | icons.chart_gantt
  map         | "Map"         | icons.workflow
  systems     | "Systems"     | icons.server
  departments | "Departments" | icons.users
}

type Command = undo | redo

const commands = [
  shortcuts.Command { id: Command.undo, label: "Undo", keys: "mod+z" },
  shortcuts.Command { id: Command.redo, label: "Redo", keys: "mod+shift+z" },
]

fn run(command: Command) {
  match command {
    :undo => store.undo_change()
    :redo => store.redo_change()
  }
}

// The screen is in the query and not the path, so that any host of plain files can serve the page.
view Page(screen: Screen = :promises, system: Text? = none) at "/" {
  live current = if system is none { screen } else { Screen.systems }
  var listener = shortcuts.Listener()

  <title>
    "{system.map(id => store.system_name(SystemId(id))) else screen.title} · Recovery Promise Register"
  </title>
  <div class="shell" on.keydown={if @listener.press(event, commands) is some(it) { run(it) }}>
    <header>
      <a class="brand" href="/" aria-label="Recovery Promise Register">
        <Icon name={icons.heart_pulse}/><span>"Recovery Promise Register"</span>
      </a>
      <nav>
        for it in Screen.all {
          <a href="?screen={it.name}" aria-current={if it == @current { "page" }}>
            <Icon name={it.icon}/>
            {it.title}
          </a>
        }
      </nav>
      <Tools/>
    </header>
    <main class="flow">
      <WhatIfBanner/>
      <FutureDatesWarning/>
      <RegisterNotice is_first_screen={@current is :promises}/>
      if store.register.systems.is_empty() and @current != :departments {
        <Welcome/>
      } else if system is some(id) {
        <SystemPage key={id} id={SystemId(id)}/>
      } else {
        match screen {
          :promises => <Board/>
          :timeline => <Timeline/>
          :map => <DependencyMap/>
          :systems => <Systems/>
          :departments => <Departments/>
        }
      }
      <NewSystemForm/>
    </main>
    <tooltips.Tooltips/>
    <toasts.ToastList/>
    <dialog.ConfirmDialog/>
  </div>
}
