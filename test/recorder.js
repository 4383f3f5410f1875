// Takes the place of the browser's AudioContext. The page's calls still go to the real Web Audio,
// but the sound is recorded, and its clock moves only when the test says so.
window.AudioContext = class extends OfflineAudioContext {
  #isAwake = false
  #recording = null
  #time = 0
  #onClockRead = () => {}

  constructor() {
    super({ numberOfChannels: 2, length: 7 * 48000, sampleRate: 48000 })
    window.recorder = this
  }

  get currentTime() {
    this.#onClockRead()
    return super.currentTime
  }

  async resume() {
    this.#isAwake = true
  }

  // Lets time pass in tenths of a second, and lets the page hand over what's due after each.
  async listenUntil(milliseconds) {
    while (this.#time < milliseconds) {
      await this.skipTo(this.#time + 100)
      await new Promise(done => (this.#onClockRead = done))
    }
  }

  async skipTo(milliseconds) {
    this.#time = milliseconds
    const reached = this.suspend(milliseconds / 1000)
    this.#run()
    await reached
  }

  // Returns the left and right channels' floats, in base64.
  async finish() {
    this.#run()
    const sound = await this.#recording
    return [0, 1].map(channel => {
      const bytes = new Uint8Array(sound.getChannelData(channel).buffer)
      return btoa(Array.from(bytes, byte => String.fromCharCode(byte)).join(""))
    })
  }

  #run() {
    if (!this.#isAwake) throw new Error("the page never resumed its audio, so a phone is silent")
    if (this.#recording) super.resume()
    else this.#recording = this.startRendering()
  }
}
