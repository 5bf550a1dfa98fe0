// The page: a canvas that the GPU draws on each frame, with the controls over it.
import gpu
import widgets/dialog
import widgets/tooltips
import ./page/card { Card }
import ./page/crosshair { Crosshair }
import ./page/dock { Dock }
import ./page/figures { Figures, StrainNotice }
import ./page/keeping { KeepingNotice }
import ./page/keys
import ./page/press
import ./page/stage { Stage }
import ./page/state
import ./page/toolbar { ToolHint }
import ./rules/survey { Survey }
import ./world/hand { Hand }
import ./world/weather { Weather }

// Land that a tool has changed, here or in another tab, is never replaced without its user's yes.
claim before state.open(_, _) {
  (state.is_touched returned false and keeping.holds_others_work returned false)
    or dialog.confirm returned true
}

claim never uses state.begin except [state.open, state.start]

// The layout is only changed, and a storm is only called, by way of the functions of `state` that
// are named here. Each claims to check first that the page is being drawn.
claim never uses Hand.press except [state.press]
claim never uses Hand.sweep except [state.go_along]
claim never uses Hand.follow except [state.follow, Hand.press]
claim never uses Survey.rearrange except [Hand.press, Hand.follow, state.set_range]
claim never uses Survey.add_sensor except [Hand.press, Hand.follow]
claim never uses Survey.remove_sensor except [Hand.press, Hand.sweep]
claim never uses Survey.remove_hills except [Hand.press, Hand.sweep]
claim never uses Survey.put_back except [state.put_back]
claim never uses Survey.share_turns except [state.share_turns]
claim never uses Survey.set_interval except [state.set_interval]
claim never uses Weather.brew except [state.press, Weather.step]

// Nothing goes around the check that no press is under way.
claim never uses state.put_back except [press.put_back]

var has_gpu: Bool? = none

// A browser may take its GPU away, as after a long sleep, and then have none for a while.
task find_gpu {
  loop {
    @has_gpu = await gpu.start()
    if @has_gpu == true {
      await gpu.lost()
      @has_gpu = none
      stage.lose_picture()
    }

    await sleep(2s)
  }
}

task play {
  run while @has_gpu == true and stage.screen is some(canvas)

  var last_frame = await Window.next_frame()
  loop {
    now = await Window.next_frame()

    // A hidden tab gets no frames, so the gap is limited.
    stage.show_frame(canvas, min(now - last_frame, 250.0) / 1000.0)
    last_frame = now
  }
}

view Page() {
  <main class="dark" on.keydown={keys.run_shortcut(event)}>
    <Stage/>
    if @has_gpu == true { <Crosshair/> }
    <header>
      <hgroup>
        <h1>"Taking Turns on the Prairie"</h1>
        if @has_gpu == true { <ToolHint/> }
        <KeepingNotice/>
      </hgroup>
      if @has_gpu == true {
        <Figures/>
        <StrainNotice/>
      }
    </header>
    if @has_gpu == true {
      <Card/>
      <Dock/>
    }
    if @has_gpu == false {
      <p class="no-gpu">"This page needs a browser that has WebGPU."</p>
    }
    <dialog.ConfirmDialog/>
    <tooltips.Tooltips/>
  </main>
}
