// This runs in the page, before its own scripts. It taps all that reaches the speakers, and gives
// the page `ears`, which measure that.
export function tapSpeakers() {
  const connect = AudioNode.prototype.connect;
  const afterVoice = [];
  let context, speakers, taps, slowTap, quickTap;

  AudioNode.prototype.connect = function (to, ...rest) {
    if (this instanceof AudioWorkletNode) afterVoice.push(to);
    if (to instanceof AudioDestinationNode) connect.call(this, (speakers ??= tap(this.context)));
    return connect.call(this, to, ...rest);
  };

  // There's a tap for each ear, and two that hear both: one for fine pitches and one for quick notes.
  function tap(pagesContext) {
    context = pagesContext;
    const stereo = new GainNode(context, { channelCount: 2, channelCountMode: "explicit" });
    const splitter = stereo.connect(new ChannelSplitterNode(context, { numberOfOutputs: 2 }));
    taps = [0, 1].map(ear => splitter.connect(new AnalyserNode(context, { fftSize: 32768 }), ear));
    [slowTap, quickTap] = [32768, 2048].map(fftSize =>
      stereo.connect(new AnalyserNode(context, { fftSize, smoothingTimeConstant: 0 })));
    return stereo;
  }

  function binsOf(analyser) {
    const bins = new Float32Array(analyser.frequencyBinCount);
    analyser.getFloatFrequencyData(bins);
    return bins;
  }

  // The loudest tone in a range of hertz.
  function peak(low, high) {
    let best = { hertz: 0, decibels: -200 };
    if (!context) return best;
    binsOf(slowTap).forEach((decibels, bin) => {
      const hertz = (bin * context.sampleRate) / slowTap.fftSize;
      if (low <= hertz && hertz <= high && decibels > best.decibels) best = { hertz, decibels };
    });
    return best;
  }

  // Which of a drone's overtones from 4 to 19 is loudest at this moment, or 0 if none sounds.
  function overtoneNow(drone) {
    if (context?.state != "running") return 0;
    const bins = binsOf(quickTap);
    const level = n => bins[Math.round((n * drone * quickTap.fftSize) / context.sampleRate)];
    const best = Array.from({ length: 16 }, (_, i) => i + 4).sort((a, b) => level(b) - level(a))[0];
    return level(best) > -60 ? best : 0;
  }

  const forEachEar = measure => taps.map(analyser => {
    const samples = new Float32Array(analyser.fftSize);
    analyser.getFloatTimeDomainData(samples);
    return measure(samples);
  });

  // A Fourier sum at just that frequency, since the nearest bin of an FFT can be a decibel off.
  function decibelsAt(samples, hertz) {
    let [across, up] = [0, 0];
    samples.forEach((sample, i) => {
      const weighted = sample * (1 - Math.cos((2 * Math.PI * i) / samples.length));
      const angle = (2 * Math.PI * hertz * i) / context.sampleRate;
      across += weighted * Math.cos(angle);
      up += weighted * Math.sin(angle);
    });
    return 20 * Math.log10((2 * Math.hypot(across, up)) / samples.length + 1e-12);
  }

  // This goes by the sound's own clock, which a busy machine holds back.
  async function pass(seconds) {
    const end = context.currentTime + seconds;
    while (context.currentTime < end) await new Promise(resolve => setTimeout(resolve, 10));
  }

  // Afterward, the taps hold only what sounded later than `seconds` from now.
  const refill = (seconds = 0) => pass(seconds + taps[0].fftSize / context.sampleRate);

  // For each ear, the levels of harmonics 1 to 20.
  const levels = drone =>
    forEachEar(samples => Array.from({ length: 20 }, (_, i) => decibelsAt(samples, (i + 1) * drone)));

  // For each ear, the wave's sharpest bend. A click is far sharper than any of the voice's sines.
  const sharpestBend = () => forEachEar(samples =>
    Math.max(...samples.slice(2).map((next, i) => Math.abs(next - 2 * samples[i + 1] + samples[i]))));

  function loudestBetween(samples, low, high, step) {
    let best = { decibels: -Infinity };
    for (let hertz = low; hertz <= high; hertz += step) {
      const decibels = decibelsAt(samples, hertz);
      if (decibels > best.decibels) best = { hertz, decibels };
    }
    return best.hertz;
  }

  // For each ear, the pitch of the loudest tone that's low enough to be a drone.
  const dronePitch = () => forEachEar(samples => {
    const rough = loudestBetween(samples, 80, 180, 1);
    return loudestBetween(samples, rough - 1, rough + 1, 0.02);
  });

  // Sends 20 harmonics, each at -40 dB, wherever the voice goes, and gives their levels.
  async function probe(drone, seconds) {
    const wave = { imag: [0, ...Array(20).fill(0.01)], disableNormalization: true };
    const periodicWave = new PeriodicWave(context, wave);
    const tone = new OscillatorNode(context, { frequency: drone, periodicWave });
    for (const node of afterVoice) tone.connect(node);
    tone.start();
    await refill(seconds);
    const heard = levels(drone);
    tone.stop();
    return heard;
  }

  // Suspends the sound, as a call does. Until `allowSound`, the page's tries to resume it are kept
  // waiting, or else refused.
  async function suspend({ refuses = false } = {}) {
    await context.suspend();
    const { promise: allowed, resolve } = Promise.withResolvers();
    context.resume = () => (refuses ? Promise.reject(new DOMException()) : allowed.then(() => context.resume()));
    window.allowSound = () => {
      delete context.resume;
      resolve();
    };
  }

  const hearVoice = () => afterVoice.length > 0;
  const hearEcho = () => afterVoice.some(node => node instanceof ConvolverNode);
  window.ears = {
    hearVoice, hearEcho, pass, refill, peak, overtoneNow, levels, sharpestBend, dronePitch, probe, suspend,
  };
}
