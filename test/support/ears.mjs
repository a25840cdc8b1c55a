// Listens to the built page.
import { setTimeout as sleep } from "node:timers/promises";

// These are the preludes that a script needs in order to listen.
export const ears = [tapAudio, listenForChords, listenForGaps, listenForOneNote];

// It taps the loudspeaker, which is `wet`, and also the players, which are `dry`, since the echo
// could hide a gap. A tap appears in `audioTaps` once there's something to hear.
function tapAudio() {
  const connect = AudioNode.prototype.connect;
  window.audioTaps = {};
  AudioNode.prototype.connect = function (target, ...rest) {
    const tap = (name, fftSize) => connect.call(this, (audioTaps[name] ??= new AnalyserNode(this.context, { fftSize })));
    if (this instanceof AudioWorkletNode) tap("dry", 32768);
    if (target instanceof AudioDestinationNode) {
      tap("wet", 32768);
      tap("spectrum", 16384);
    }
    return connect.call(this, target, ...rest);
  };
}

// `hear` gives the MIDI notes that stand out at the loudspeaker.
function listenForChords() {
  // It listens for this many notes from middle C up, and for those within `spread` dB of the loudest.
  window.hear = (count = 17, spread = 6) => {
    const ear = audioTaps.spectrum;
    if (!ear) return "nothing yet";
    const decibels = new Float32Array(ear.frequencyBinCount);
    ear.getFloatFrequencyData(decibels);
    const hertz = (note) => 440 * 2 ** ((note - 69) / 12);
    const level = (note) => decibels[Math.round((hertz(note) * ear.fftSize) / ear.context.sampleRate)];
    const notes = Array.from({ length: count }, (_, i) => 60 + i);
    const loudest = Math.max(...notes.map(level));
    if (loudest < -100) return "silence";
    return loudest < -50 ? "a murmur" : notes.filter((note) => level(note) > loudest - spread).join(" ");
  };
}

// `watchSound` looks at every sample, in windows that overlap.
function listenForGaps() {
  window.watchSound = async (seconds) => {
    const { wet, dry } = audioTaps;
    const samples = new Float32Array(32768);
    const end = wet.context.currentTime + seconds;
    const skips = () => wet.context.playbackStats?.underrunEvents;
    const [found, skipped] = [{ peak: 0, quietest: 1, silences: 0 }, skips()];
    while (wet.context.currentTime < end) {
      await new Promise((resolve) => setTimeout(resolve, 300));
      wet.getFloatTimeDomainData(samples);
      for (let at = 0; at < samples.length; at += 512) {
        const loudest = Math.max(...samples.subarray(at, at + 512).map(Math.abs));
        found.peak = Math.max(found.peak, loudest);
        found.quietest = Math.min(found.quietest, loudest);
      }

      dry.getFloatTimeDomainData(samples);
      for (let at = 0; at < samples.length; at += 128) {
        if (samples.subarray(at, at + 128).every((it) => it === 0)) found.silences++;
      }
    }
    return { ...found, skips: skips() - skipped };
  };
}

// `timesOf` gives the times, in about the last two thirds of a second, at which the players were
// sounding a MIDI note.
function listenForOneNote() {
  const samples = new Float32Array(32768);
  const fade = Float32Array.from({ length: 4096 }, (_, i) => Math.sin((Math.PI * i) / 4096) ** 2);
  window.timesOf = (note) => {
    const ear = audioTaps.dry;
    if (!ear) return [];
    const [now, rate, times] = [performance.now(), ear.context.sampleRate, []];
    ear.getFloatTimeDomainData(samples);

    // This is Goertzel's way to find the strength of one frequency.
    const twist = 2 * Math.cos((2 * Math.PI * 440 * 2 ** ((note - 69) / 12)) / rate);
    for (let at = 0; at + fade.length <= samples.length; at += 1024) {
      let [last, before] = [0, 0];
      for (let i = 0; i < fade.length; i++) {
        const next = fade[i] * samples[at + i] + twist * last - before;
        before = last;
        last = next;
      }
      const level = (4 * Math.sqrt(last * last + before * before - twist * last * before)) / fade.length;
      if (level > 0.005) times.push(now - (1000 * (samples.length - at - fade.length / 2)) / rate);
    }
    return times;
  };
}

// Gives each spell for which a note sounded until `work` was done.
export async function spellsOf({ ask }, note, work) {
  const times = [];
  let isDone = false;
  const working = work.finally(() => (isDone = true));
  while (!isDone) {
    await sleep(200);
    times.push(...(await ask(`timesOf(${note})`)));
  }
  await working;

  const spells = [];
  for (const time of times.sort((a, b) => a - b)) {
    if (time - spells.at(-1)?.to < 250) spells.at(-1).to = time;
    else spells.push({ from: time, to: time });
  }
  return spells;
}
