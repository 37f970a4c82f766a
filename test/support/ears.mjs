// This runs in the page. It taps the left and right speakers apart, and gives the page `ears`.
export function tapEars() {
  const connect = AudioNode.prototype.connect;
  const afterVoice = [];
  let context, speakers, taps;

  AudioNode.prototype.connect = function (to, ...rest) {
    if (this instanceof AudioWorkletNode) afterVoice.push(to);
    if (to instanceof AudioDestinationNode) connect.call(this, (speakers ??= split(this.context)));
    return connect.call(this, to, ...rest);
  };

  function split(pagesContext) {
    context = pagesContext;
    const stereo = new GainNode(context, { channelCount: 2, channelCountMode: "explicit" });
    const splitter = stereo.connect(new ChannelSplitterNode(context, { numberOfOutputs: 2 }));
    taps = [0, 1].map(ear => splitter.connect(new AnalyserNode(context, { fftSize: 32768 }), ear));
    return stereo;
  }

  const forEachEar = measure => taps.map(tap => {
    const samples = new Float32Array(tap.fftSize);
    tap.getFloatTimeDomainData(samples);
    return measure(samples);
  });

  // A Fourier sum at just that frequency, since the nearest bin of an FFT can be a decibel off.
  function decibelsAt(samples, hertz) {
    let [across, up] = [0, 0];
    samples.forEach((sample, i) => {
      const weighted = sample * (1 - Math.cos((2 * Math.PI * i) / samples.length));
      const angle = (2 * Math.PI * hertz * i) / context.sampleRate;
      across += weighted * Math.cos(angle);
      up += weighted * Math.sin(angle);
    });
    return 20 * Math.log10((2 * Math.hypot(across, up)) / samples.length + 1e-12);
  }

  // This goes by the sound's own clock, which a busy machine holds back.
  async function pass(seconds) {
    const end = context.currentTime + seconds;
    while (context.currentTime < end) await new Promise(resolve => setTimeout(resolve, 10));
  }

  // Afterward, the taps hold only what sounded later than `seconds` from now.
  const refill = (seconds = 0) => pass(seconds + taps[0].fftSize / context.sampleRate);

  // For each ear, the levels of harmonics 1 to 20.
  const levels = drone =>
    forEachEar(samples => Array.from({ length: 20 }, (_, i) => decibelsAt(samples, (i + 1) * drone)));

  // For each ear, the wave's sharpest bend. A click is far sharper than any of the voice's sines.
  const sharpestBend = () => forEachEar(samples =>
    Math.max(...samples.slice(2).map((next, i) => Math.abs(next - 2 * samples[i + 1] + samples[i]))));

  function loudestBetween(samples, low, high, step) {
    let best = { decibels: -Infinity };
    for (let hertz = low; hertz <= high; hertz += step) {
      const decibels = decibelsAt(samples, hertz);
      if (decibels > best.decibels) best = { hertz, decibels };
    }
    return best.hertz;
  }

  // For each ear, the pitch of the loudest tone that's low enough to be a drone.
  const dronePitch = () => forEachEar(samples => {
    const rough = loudestBetween(samples, 80, 180, 1);
    return loudestBetween(samples, rough - 1, rough + 1, 0.02);
  });

  // Sends 20 harmonics, each at -40 dB, wherever the voice goes, and gives their levels.
  async function probe(drone, seconds) {
    const wave = { imag: [0, ...Array(20).fill(0.01)], disableNormalization: true };
    const periodicWave = new PeriodicWave(context, wave);
    const tone = new OscillatorNode(context, { frequency: drone, periodicWave });
    for (const node of afterVoice) tone.connect(node);
    tone.start();
    await refill(seconds);
    const heard = levels(drone);
    tone.stop();
    return heard;
  }

  const hearVoice = () => afterVoice.length > 0;
  const hearEcho = () => afterVoice.some(node => node instanceof ConvolverNode);
  window.ears = { hearVoice, hearEcho, pass, refill, levels, sharpestBend, dronePitch, probe };
}
