// The page: a canvas that the GPU draws on each frame, with the controls over it.
import gpu
import widgets/dialog
import widgets/tooltips
import ./page/card { Card }
import ./page/dock { Dock }
import ./page/figures { Figures, StrainNotice }
import ./page/keeping { KeepingNotice }
import ./page/keys
import ./page/stage { Crosshair, Stage }
import ./page/state
import ./page/toolbar { ToolHint }

// Land that a tool has changed, here or in another tab, is never replaced without its user's yes.
claim before state.open(_, _) {
  (state.is_touched returned false and keeping.holds_others_work returned false)
    or dialog.confirm returned true
}

claim never uses state.begin except [state.open, state.start]

var has_gpu: Bool? = none

// A browser may take its GPU away, as after a long sleep, and then have none for a while.
task find_gpu {
  loop {
    @has_gpu = await gpu.start()
    if @has_gpu == true {
      await gpu.lost()
      @has_gpu = none
    }

    await sleep(2s)
  }
}

task play {
  run while @has_gpu == true and stage.screen is some(canvas)

  var last_frame = await Window.next_frame()
  loop {
    now = await Window.next_frame()

    // A hidden tab gets no frames, so the gap is limited.
    stage.show_frame(canvas, min(now - last_frame, 250.0) / 1000.0)
    last_frame = now
  }
}

view Page() {
  <main class="dark" on.keydown={keys.press(event)}>
    <Stage/>
    if @has_gpu == true { <Crosshair/> }
    <header>
      <hgroup>
        <h1>"Taking Turns on the Prairie"</h1>
        if @has_gpu == true { <ToolHint/> }
        <KeepingNotice/>
      </hgroup>
      if @has_gpu == true {
        <Figures/>
        <StrainNotice/>
      }
    </header>
    if @has_gpu == true {
      <Card/>
      <Dock/>
    }
    if @has_gpu == false {
      <p class="no-gpu">"This page needs a browser that has WebGPU."</p>
    }
    <dialog.ConfirmDialog/>
    <tooltips.Tooltips/>
  </main>
}
