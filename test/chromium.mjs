// Drives the built site in Chromium, for the scripts that need what a page test can't do.
import { spawn, spawnSync } from 'node:child_process'
import { once } from 'node:events'
import fs from 'node:fs'
import http from 'node:http'
import os from 'node:os'
import path from 'node:path'
import { setTimeout as sleep } from 'node:timers/promises'

const program = process.env.CHROME_PATH ?? ['chromium', 'chromium-browser', 'google-chrome']
  .find(name => !spawnSync(name, ['--version']).error)

const contentTypes = {
  '.html': 'text/html', '.css': 'text/css', '.js': 'text/javascript', '.svg': 'image/svg+xml',
}

function serve(request, response) {
  const file = path.join(process.env.SITE, request.url === '/' ? 'index.html' : request.url)
  if (!fs.existsSync(file)) return response.writeHead(404).end()
  response.writeHead(200, { 'content-type': contentTypes[path.extname(file)] ?? 'text/plain' })
  response.end(fs.readFileSync(file))
}

// Gives a function that sends a command of the DevTools protocol, and waits for its result.
function connect(browser) {
  const waiting = new Map()
  let unread = '', lastId = 0
  browser.stdio[4].setEncoding('utf8').on('data', text => {
    const messages = (unread + text).split('\0')
    unread = messages.pop()
    for (const reply of messages.map(message => JSON.parse(message))) waiting.get(reply.id)?.(reply)
  })

  return (method, params = {}, sessionId) => new Promise((resolve, reject) => {
    waiting.set(++lastId, ({ result, error }) => error ? reject(Error(error.message)) : resolve(result))
    browser.stdio[3].write(JSON.stringify({ id: lastId, method, params, sessionId }) + '\0')
  })
}

function tabOf(send) {
  // Calls a function in the page.
  async function run(action, ...values) {
    const expression = `(${action})(...${JSON.stringify(values)})`
    const reply = await send('Runtime.evaluate', { expression, returnByValue: true })
    if (reply.exceptionDetails) throw Error(reply.exceptionDetails.exception.description)
    return reply.result.value
  }

  const texts = selector => run(it => [...document.querySelectorAll(it)].map(e => e.textContent), selector)
  const boxes = selector =>
    run(it => [...document.querySelectorAll(it)].map(e => e.getBoundingClientRect().toJSON()), selector)

  async function waitFor(selector, text = '') {
    for (let tries = 0; tries < 2000; tries++) {
      if ((await texts(selector)).some(it => it.includes(text))) return
      await sleep(10)
    }
    throw Error(`no ${selector} came with "${text}"`)
  }

  const click = label => run(it => [...document.querySelectorAll('button')]
    .find(button => (button.ariaLabel ?? button.textContent).includes(it)).click(), label)
  const space = type => send('Input.dispatchKeyEvent', { type, key: ' ', code: 'Space' })
  return { send, run, texts, boxes, waitFor, click, space }
}

// Runs `steps` in a fresh browser, which `setUp` can change before the page loads.
export async function withPage(width, height, setUp, steps) {
  if (!program) throw Error('Chromium is not on the PATH, and CHROME_PATH is not set')
  const server = http.createServer(serve).listen(0, '127.0.0.1')
  await once(server, 'listening')
  const profile = fs.mkdtempSync(path.join(os.tmpdir(), 'salmon-'))
  const flags = ['--headless', '--mute-audio', '--remote-debugging-pipe', `--user-data-dir=${profile}`]
  if (process.env.STET_NO_BROWSER_SANDBOX === '1') flags.push('--no-sandbox')
  const browser = spawn(program, flags, { stdio: ['ignore', 'ignore', 'ignore', 'pipe', 'pipe'] })
  const exit = once(browser, 'exit')
  const send = connect(browser)
  try {
    const { targetId } = await send('Target.createTarget', { url: 'about:blank' })
    const { sessionId } = await send('Target.attachToTarget', { targetId, flatten: true })
    const tab = tabOf((method, params) => send(method, params, sessionId))
    await tab.send('Emulation.setDeviceMetricsOverride', { width, height, deviceScaleFactor: 1, mobile: false })
    await tab.send('Emulation.setFocusEmulationEnabled', { enabled: true })
    await setUp(tab)
    await tab.send('Page.navigate', { url: `http://127.0.0.1:${server.address().port}/` })
    await tab.waitFor('#your-turn')
    await steps(tab)
  } finally {
    send('Browser.close')
    await exit
    server.close()
    fs.rmSync(profile, { recursive: true, force: true, maxRetries: 10 })
  }
}
