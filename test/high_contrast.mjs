#!/usr/bin/env node
// With forced colors, what the player goes by is plain to see in pictures of the page.
import assert from 'node:assert/strict'
import zlib from 'node:zlib'
import { withPage } from './chromium.mjs'

// A PNG keeps each byte as its difference from this guess.
function predict(filter, left, up, corner) {
  if (filter < 4) return [0, left, up, (left + up) >> 1][filter]
  const error = guess => Math.abs(left + up - corner - guess)
  return [up, corner].reduce((best, next) => error(next) < error(best) ? next : best, left)
}

// Gives a function from a point of the window to its relative luminance, as WCAG has it.
async function takePicture(tab) {
  const { data } = await tab.send('Page.captureScreenshot', { optimizeForSpeed: true })
  const png = Buffer.from(data, 'base64')
  const chunks = []
  for (let at = 8; at < png.length; at += png.readUInt32BE(at) + 12) {
    const isData = png.toString('latin1', at + 4, at + 8) === 'IDAT'
    if (isData) chunks.push(png.subarray(at + 8, at + 8 + png.readUInt32BE(at)))
  }

  const bytes = zlib.inflateSync(Buffer.concat(chunks))
  const pixel = png[25] === 6 ? 4 : 3, row = png.readUInt32BE(16) * pixel + 1
  for (let at = 0; at < bytes.length; at++) {
    const column = at % row
    if (column === 0) continue
    const left = column > pixel ? bytes[at - pixel] : 0, up = bytes[at - row] ?? 0
    const corner = column > pixel ? bytes[at - row - pixel] ?? 0 : 0
    bytes[at] += predict(bytes[at - column], left, up, corner)
  }

  const linear = byte => byte <= 10 ? byte / 3294.6 : ((byte / 255 + 0.055) / 1.055) ** 2.4
  return ([x, y]) => [0.2126, 0.7152, 0.0722]
    .reduce((sum, weight, channel) => sum + weight * linear(bytes[y * row + 1 + x * pixel + channel]), 0)
}

function pointsIn({ left, top, right, bottom }) {
  const points = []
  for (let y = Math.ceil(top); y < Math.floor(bottom); y++) {
    for (let x = Math.ceil(left); x < Math.floor(right); x++) points.push([x, y])
  }
  return points
}

// WCAG asks for a contrast of 3 to 1 in a graphic.
const differ = (a, b) => (Math.max(a, b) + 0.05) / (Math.min(a, b) + 0.05) >= 3

// Whether at least this share of a box has plainly changed.
function hasChanged(before, after, box, share) {
  const points = pointsIn(box)
  return points.filter(point => differ(before(point), after(point))).length > share * points.length
}

const faults = []

async function inTheme(theme, steps) {
  const features = [
    { name: 'forced-colors', value: 'active' },
    { name: 'prefers-color-scheme', value: theme },
    { name: 'prefers-reduced-motion', value: 'reduce' },
  ]
  const check = (isSo, fault) => isSo || faults.push(`${theme}: ${fault}`)
  await withPage(1024, 1600, tab => tab.send('Emulation.setEmulatedMedia', { features }), tab => steps(tab, check))
}

// Whether each match makes a plain difference to the page.
async function canBeSeen(tab, selector, share) {
  const hide = (it, isHidden) =>
    document.querySelectorAll(it).forEach(element => element.style.opacity = isHidden ? 0 : '')
  // An upright line's box has no width.
  const boxes = (await tab.boxes(selector)).map(box => ({ ...box, left: box.left - 1, right: box.right + 1 }))
  const shown = await takePicture(tab)
  await tab.run(hide, selector, true)
  const hidden = await takePicture(tab)
  await tab.run(hide, selector, false)
  return boxes.length > 0 && boxes.every(box => hasChanged(shown, hidden, box, share))
}

for (const theme of ['dark', 'light']) {
  await inTheme(theme, async (tab, check) => {
    await tab.click('Rush hour')
    await tab.waitFor('#throw')
    const before = await takePicture(tab)
    await tab.space('keyDown')
    await tab.waitFor('#throw', 'Too far?')
    const after = await takePicture(tab)
    for (const part of ['.ticket', '.notch']) {
      const marked = (await tab.boxes(part)).flatMap((box, index) =>
        hasChanged(before, after, box, 0.15) ? [index + 1] : [])
      check(marked.join() === '4', `at a height of 4, ${part} is marked at [${marked}]`)
    }

    check(await canBeSeen(tab, '.arc.planned', 0.005), "the aimed arc can't be seen")
    check(await canBeSeen(tab, '[aria-label="Sound"] svg', 0.05), "Sound can't be seen")

    // The game's clock stops as soon as there's a fuse, so that it can't burn down.
    await tab.run(() => new MutationObserver(() => {
      if (document.querySelector('.fuse')) window.requestAnimationFrame = () => 0
    }).observe(document.body, { childList: true, subtree: true }))
    await tab.space('keyUp')
    await tab.waitFor('.fuse')
    check(await canBeSeen(tab, '.fuse span', 0.5), "the fuse can't be seen")
  })
}

// The box of each piece of text and each icon, but for the scene's and those that are meant to be dim.
function findMarks() {
  const dim = '.scene, .sr-only, :disabled, [aria-disabled="true"], .out-of-reach'
  const top = document.querySelector('dialog') ?? document.querySelector('main')
  const marks = [], walker = document.createTreeWalker(top), range = document.createRange()
  for (let node; (node = walker.nextNode());) {
    const words = node.data?.trim(), isIcon = node.matches?.('button svg:not(.arcs), .stamp svg')
    if (!(node instanceof Text && /\w/.test(words) || isIcon) || node.parentElement.closest(dim)) continue
    range.selectNode(node)
    const { left, top, right, bottom } = range.getBoundingClientRect()
    const name = words ?? `the icon of ${node.closest('button, .stamp').outerHTML.slice(0, 80)}`
    if (right > left) marks.push({ name, left, right, top: top + 2, bottom: bottom - 2 })
  }
  return marks
}

async function checkWordsAndIcons(tab, check) {
  const picture = await takePicture(tab)
  for (const mark of await tab.run(findMarks)) {
    const shades = pointsIn(mark).map(picture)
    check(differ(Math.min(...shades), Math.max(...shades)), `can't read ${mark.name}`)
  }
}

// Whether these steps plainly change the first match.
async function showsChange(tab, selector, steps) {
  const before = await takePicture(tab)
  await steps()
  return hasChanged(before, await takePicture(tab), (await tab.boxes(selector))[0], 0.04)
}

// The highest and the lowest throws don't depend on how quick this machine is.
async function throwFish(tab, isHigh) {
  const down = tab.space('keyDown')
  if (isHigh) await tab.waitFor('#throw', 'Too far?')
  await Promise.all([down, tab.space('keyUp')])
}

for (const theme of ['dark', 'light']) {
  await inTheme(theme, async (tab, check) => {
    await checkWordsAndIcons(tab, check)
    for (const [label, marked] of [
      ['Harbor Steps', '#markets li:nth-child(2) button'],
      ['Backwards', '.actions [aria-pressed]'],
      ['Rush hour', '.segmented button:last-child'],
      ['Take your time', '.segmented button:first-child'],
      ['Sound', '[aria-label="Sound"]'],
      ['First Light', '#markets button'],
      ['Hint', '.ticket:nth-child(4) .slip'],
    ]) {
      check(await showsChange(tab, marked, () => tab.click(label)), `${label} marks nothing`)
      await checkWordsAndIcons(tab, check)
    }

    // A sale and then a miss, with fish still in the air.
    await tab.click('Start over')
    await throwFish(tab, true)
    const sell = () => throwFish(tab, false).then(() => tab.waitFor('.served'))
    check(await showsChange(tab, '.ticket-row abbr', sell), 'a sale marks nothing')
    await throwFish(tab, true)
    await tab.waitFor('.missed')
    await tab.click('Hint')
    await checkWordsAndIcons(tab, check)
    for (const line of ['.arc.aloft', '.arc.in_streak', '.losing', '.playhead']) {
      check(await canBeSeen(tab, `#this-round ${line}`, 0.005), `can't see ${line}`)
    }

    await tab.click('How to play')
    await checkWordsAndIcons(tab, check)
  })
}

assert.deepEqual([...new Set(faults)], [])
