// Runs in the page before its own script. It puts the page's timers and its Web Audio on one clock,
// which moves only when the test says so. A recording is then the same on a slow machine.
function openBooth({ seconds, rate, hasEcho, isStereo }) {
  const audio = new OfflineAudioContext(isStereo ? 2 : 1, seconds * rate, rate);
  const resume = audio.resume.bind(audio);
  Object.defineProperty(audio, "state", { value: "running" });
  window.AudioContext = function () { return audio; };
  if (!hasEcho) window.ConvolverNode = function () { return new GainNode(audio, { gain: 0 }); };

  // The page's clock gets ahead of the recording's while the sound card stands still.
  let now = 0, ahead = 0, lastTimer = 0;
  const timers = new Map();
  const realTimeout = setTimeout.bind(window);
  performance.now = () => now + ahead;
  Object.defineProperty(Event.prototype, "timeStamp", { get: performance.now });
  window.setTimeout = (run, delay = 0, ...values) => {
    timers.set(++lastTimer, { due: now + ahead + delay, run: () => run(...values) });
    return lastTimer;
  };
  window.requestAnimationFrame = (run) => setTimeout(() => run(now + ahead), 100);
  window.clearTimeout = window.cancelAnimationFrame = (timer) => timers.delete(timer);

  // Sound is made in blocks of 128 samples, and can only be paused between them.
  const block = 128 / rate * 1000;
  let rendering = null;
  async function renderUntil(time) {
    if (time <= now) return;
    const paused = audio.suspend((time - block / 2) / 1000);
    if (rendering) resume(); else rendering = audio.startRendering();
    await paused;
    now = time;
  }

  function runTimers() {
    for (const [id, timer] of [...timers]) {
      if (timer.due <= now + ahead && timers.delete(id)) timer.run();
    }
  }

  async function runUntil(end) {
    do {
      await new Promise(realTimeout);
      const next = Math.min(end, ...[...timers.values()].map((timer) => timer.due - ahead));
      await renderUntil(Math.ceil(next / block) * block);
      runTimers();
    } while (now < end);
    await new Promise(realTimeout);
  }

  const stall = (length) => renderUntil(Math.ceil((now + length) / block) * block);

  function sleep(length) { ahead += length; }

  function freeze(length) {
    document.dispatchEvent(new Event("freeze"));
    sleep(length);
    document.dispatchEvent(new Event("resume"));
  }

  async function hiccup(length) {
    for (let waited = 0; waited < length; waited += 20) {
      sleep(20);
      runTimers();
      await new Promise(realTimeout);
    }
  }

  // Returns the samples as 32-bit floats, in base64.
  async function finish() {
    await runUntil(seconds * 1000 - block);
    resume();
    const sound = await rendering;
    const [left, right] = [0, sound.numberOfChannels - 1].map((side) => sound.getChannelData(side));
    const louder = left.map((x, i) => Math.abs(x) > Math.abs(right[i]) ? x : right[i]);
    const bytes = new Uint8Array(louder.buffer);
    return btoa(Array.from(bytes, (byte) => String.fromCharCode(byte)).join(""));
  }

  window.booth = { runUntil, stall, sleep, freeze, hiccup, finish };
}
