<style>
  body { font: 16px/1.5 system-ui, sans-serif; max-width: 48rem; margin: 2rem auto; padding: 0 1rem; }
  section { border-top: 1px solid #ddd; padding-bottom: .5rem; }
  h3, p { margin: .5rem 0; }
  h3 code { font-weight: normal; color: #555; margin-left: .5rem; }
  td { min-width: 7rem; padding-right: 1rem; vertical-align: top; }
  .notice { background: #fff4d6; border-left: 4px solid #c98a00; padding: .4rem .8rem; }
</style>
