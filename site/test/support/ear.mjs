// Records all that a page sends to the loudspeakers. Time here is counted in samples, and
// none is missed, however busy the machine is.

const recorder = `
registerProcessor("recorder", class extends AudioWorkletProcessor {
  process([[left = new Float32Array(128), right = left]]) {
    this.port.postMessage([left, right]);
    return true;
  }
});`;

// The page gets a real AudioContext, whose destination leads to the recorder.
const tap = `
window.ear = { left: [], right: [] };
window.AudioContext = class extends AudioContext {
  #speakers = new GainNode(this);

  constructor(options) {
    super(options);
    ear.context = this;
    const ready = this.audioWorklet.addModule("/recorder.js").then(() => {
      const recorder = new AudioWorkletNode(this, "recorder");
      recorder.port.onmessage = ({ data: [left, right] }) => {
        ear.left.push(...left);
        ear.right.push(...right);
      };
      this.#speakers.connect(recorder).connect(super.destination);
    });

    // The page's synthesizer loads after the recorder, so that the first note is heard whole.
    const load = this.audioWorklet.addModule.bind(this.audioWorklet);
    this.audioWorklet.addModule = (...given) => ready.then(() => load(...given));
  }

  get destination() { return this.#speakers; }
};

// Drawing the strings with no GPU would hold up the keys and the mouse, so frames come seldom.
window.requestAnimationFrame = (draw) => setTimeout(() => draw(performance.now()), 500);
window.cancelAnimationFrame = (id) => clearTimeout(id);`;

export const ear = { extras: { "/recorder.js": recorder }, firstScript: tap };

// Waits for a sound to begin at the sample `from` or later, and returns where it began.
export async function onset(tab, from = 0) {
  const first = `ear.left.findIndex((sample, index) => index >= ${from} && Math.abs(sample) > 1e-6)`;
  await tab.waitFor(`${first} >= 0`, "The page is silent.");
  return tab.evaluate(first);
}

// How many samples have been recorded so far.
export function now(tab) {
  return tab.evaluate("ear.left.length");
}

// Returns what's heard between `from` and `to` seconds after the sample `start`.
export async function listen(tab, start, from, to) {
  const rate = await tab.evaluate("ear.context.sampleRate");
  const [first, end] = [from, to].map((seconds) => start + Math.round(seconds * rate));
  await tab.waitFor(`ear.left.length >= ${end}`, "The sound has stopped running.");
  const [left, right] = await tab.evaluate(
    `[ear.left, ear.right].map((samples) => samples.slice(${first}, ${end}))`,
  );
  return {
    peak: [...left, ...right].reduce((most, sample) => Math.max(most, Math.abs(sample)), 0),
    isStereo: left.some((sample, index) => sample !== right[index]),
    at: (hertz) => (strength(left, hertz / rate) + strength(right, hertz / rate)) / 2,
  };
}

// The amplitude at one frequency, by a Fourier transform with a Blackman window.
function strength(samples, cyclesPerSample) {
  let [real, imaginary] = [0, 0];
  samples.forEach((sample, index) => {
    const turn = (2 * Math.PI * index) / samples.length;
    const weighted = sample * (0.42 - 0.5 * Math.cos(turn) + 0.08 * Math.cos(2 * turn));
    real += weighted * Math.cos(2 * Math.PI * cyclesPerSample * index);
    imaginary += weighted * Math.sin(2 * Math.PI * cyclesPerSample * index);
  });
  return Math.hypot(real, imaginary) / (0.21 * samples.length);
}
