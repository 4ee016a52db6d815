#!/usr/bin/env node
// On a busy phone, both taps' pointer events can reach the page before the first tap's click. A page
// test waits for each tap, so it never sees that order.
import assert from 'node:assert/strict'
import { withPage } from './chromium.mjs'

const addTouchScreen = tab => tab.send('Emulation.setTouchEmulationEnabled', { enabled: true })

await withPage(360, 680, addTouchScreen, async tab => {
  const [rushHour] = await tab.boxes('.segmented button:last-child')
  const spot = { x: rushHour.x + 20, y: rushHour.bottom - 4 }
  await tab.run(() => {
    document.querySelector('#markets').scrollIntoView()
    window.clicks = 0
    addEventListener('mouseup', () => document.body.dataset.clicks = ++window.clicks, true)
  })

  const tap = () => [
    tab.send('Input.dispatchTouchEvent', { type: 'touchStart', touchPoints: [spot] }),
    tab.send('Input.dispatchTouchEvent', { type: 'touchEnd', touchPoints: [] }),
  ]
  await Promise.all([...tap(), ...tap()])
  await tab.waitFor('[data-clicks="2"]')
  assert.deepEqual(await tab.texts('.scoreboard h2'), ['First Light'])
  assert.deepEqual(await tab.texts('.segmented [aria-pressed="true"]'), ['Take your time'])
  assert.equal(await tab.run(() => document.activeElement.id), 'throw')
})
