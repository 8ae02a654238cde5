"""Follows the page's audio graph, so that no check depends on how fast the machine is."""

# `tones` has each tone that was started, with the value that a script had given `dips` by then. A
# tone counts as heard while it leads to the speakers of audio that's running.
WATCH_AUDIO = """
  const { connect, disconnect } = AudioNode.prototype, { start } = OscillatorNode.prototype;
  const outputs = new Map();
  window.tones = new Map();
  window.dips = 0;
  AudioNode.prototype.connect = function (to) { outputs.set(this, to); return connect.call(this, to) };
  AudioNode.prototype.disconnect = function () { outputs.delete(this); disconnect.call(this) };
  OscillatorNode.prototype.start = function (at) {
    window.audio = this.context;
    tones.set(this, dips);
    start.call(this, at);
  };
  const isWired = node => node instanceof AudioDestinationNode || (!!node && isWired(outputs.get(node)));
  const isHeard = tone => tone.context.state == "running" && isWired(tone);
  window.hasWiredTone = () => [...tones.keys()].some(isWired);
  window.dipsHeard = () => [...new Set([...tones].filter(([tone]) => isHeard(tone)).map(([, dip]) => dip))];
"""
