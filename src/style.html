<style>
  @page { size: A4; margin: 15mm; }
  body { font: 11pt/1.35 Georgia, "Noto Serif", serif; color: #222; margin: 0; }
  section + section { break-before: page; }
  table { width: 100%; border-collapse: collapse; }
  tr { break-inside: avoid; }
  th, td { padding: 0.25em 0.5em; text-align: left; vertical-align: top; }
  td { border-bottom: 1px solid #ddd; font-size: 10pt; }
  th[scope] { border-bottom: 2px solid #8a3b12; font-size: 10pt; }
  .heading { font-weight: normal; padding-bottom: 1em; }
  h1 { margin: 0 0 0.2em; font-size: 18pt; color: #8a3b12; }
  p { margin: 0; }
  .warning { font-weight: bold; color: #a00; }
  .month { table-layout: fixed; }
  .month td { height: 8em; border: 1px solid #ccc; font-size: 8pt; overflow-wrap: anywhere; }
  .month .outside { color: #aaa; }
  .month .total { font-weight: bold; }
  h2 { margin: 0; font-size: 12pt; color: #8a3b12; }
  @media screen {
    body { background: #f3efe7; }
    section { max-width: 55em; margin: 1.5em auto; padding: 2em; background: white; }
  }
</style>
