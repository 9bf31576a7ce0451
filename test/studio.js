// Stands in for the sound card and the screen, so that a recording is the same however busy the
// machine is. The page's own audio nodes are rendered by the browser, in step with made-up frames.
{
  const rate = 48000
  const longestSeconds = 12
  const frameMs = 1000 / 60

  // A sound card takes samples in blocks, so its clock moves in steps.
  const block = 512

  // The two clocks start far apart, as when a page has been open for a while before the first tap.
  let now = 5000
  let waiting = new Map()
  let lastRequest = 0
  performance.now = () => now
  window.requestAnimationFrame = callback => (waiting.set(++lastRequest, callback), lastRequest)
  window.cancelAnimationFrame = request => waiting.delete(request)

  const { resume } = OfflineAudioContext.prototype
  let context, recording
  let awakeAt = Infinity
  let playedMs = 0

  window.AudioContext = function () {
    if (context) throw new Error("the page opened a second AudioContext")
    context = new OfflineAudioContext(2, longestSeconds * rate, rate)
    Object.defineProperty(context, "state", { get: () => (now >= awakeAt ? "running" : "suspended") })
    context.resume = async () => {
      if (navigator.userActivation.isActive) awakeAt = Math.min(awakeAt, now + studio.wakeMs)
    }
    return context
  }

  const renderOn = () => (recording ? resume.call(context) : (recording = context.startRendering()))

  async function frame() {
    if (now >= awakeAt) {
      playedMs += frameMs
      const paused = context.suspend((Math.floor((playedMs * rate) / 1000 / block) * block) / rate)
      renderOn()
      await paused
    }

    now += frameMs
    const due = waiting
    waiting = new Map()
    for (const callback of due.values()) callback(now)
    await scheduler.yield()
  }

  window.studio = {
    // How long the sound card takes to wake.
    wakeMs: 100,

    // Returns how far the recording has got, in seconds.
    async wait(seconds) {
      for (let ms = 0; ms < seconds * 1000; ms += frameMs) await frame()
      return playedMs / 1000
    },

    // The device stops the sound, as a phone does for a call, until the page asks for it again.
    interrupt() {
      awakeAt = Infinity
      context.dispatchEvent(new Event("statechange"))
    },

    // The left and right channels, as 32-bit floats in base64.
    async finish() {
      if (!context) throw new Error("the page never opened an AudioContext")
      renderOn()
      const buffer = await recording
      return [0, 1].map(side => new Uint8Array(buffer.getChannelData(side).buffer).toBase64())
    },
  }
}
