// Measures screenshots inside the page, where there's a decoder for them. Contrast is WCAG's ratio.
window.pixels = {
  pictures: [],

  async keep(base64) {
    const bytes = Uint8Array.from(atob(base64), letter => letter.charCodeAt(0))
    const bitmap = await createImageBitmap(new Blob([bytes]))
    const canvas = new OffscreenCanvas(bitmap.width, bitmap.height)
    const pen = canvas.getContext("2d", { willReadFrequently: true })
    pen.drawImage(bitmap, 0, 0)
    return this.pictures.push(pen) - 1
  },

  luminances(picture, box) {
    const { data } = this.pictures[picture].getImageData(...box.map(at => at * devicePixelRatio))
    const linear = at => (data[at] <= 10 ? data[at] / 3294 : ((data[at] + 14) / 269) ** 2.4)
    return Float32Array.from(
      { length: data.length / 4 },
      (_, n) => 0.2126 * linear(4 * n) + 0.7152 * linear(4 * n + 1) + 0.0722 * linear(4 * n + 2),
    )
  },

  contrast: (one, other) => (Math.max(one, other) + 0.05) / (Math.min(one, other) + 0.05),

  // Whether some of this box stands out from the rest as far as text should.
  has_ink(picture, box) {
    const all = this.luminances(picture, box).sort()
    const ground = all[all.length >> 1]
    return all.filter(one => this.contrast(one, ground) >= 4.5).length >= 0.01 * all.length
  },

  // How many CSS pixels of this box differ plainly between two pictures.
  changed_area(earlier, later, box) {
    const [before, after] = [earlier, later].map(picture => this.luminances(picture, box))
    return before.filter((one, n) => this.contrast(one, after[n]) >= 3).length / devicePixelRatio ** 2
  },

  // Each text that's on screen inside this element, and whether it can be read.
  texts(picture, element) {
    const found = []
    const walker = document.createTreeWalker(element, NodeFilter.SHOW_TEXT)
    while (walker.nextNode()) {
      const { data, parentElement } = walker.currentNode
      if (!/\w/.test(data) || !parentElement.checkVisibility()) continue
      const range = new Range()
      range.selectNode(walker.currentNode)
      const { left, right } = parentElement.closest(".scroller, html").getBoundingClientRect()
      const boxes = [...range.getClientRects()]
        .filter(box => box.width > 5 && left <= box.left && box.right <= right && box.bottom <= innerHeight)
        .map(({ x, y, width, height }) => [x, y, width, height])
      if (boxes.length > 0) found.push([data, boxes.every(box => this.has_ink(picture, box))])
    }
    return found
  },
}
