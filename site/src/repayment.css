.repayment { padding-top: 1rem; border-top: 1px solid var(--border) }
.credits { display: inline-flex; align-items: center; gap: .4rem; vertical-align: middle; white-space: nowrap }
.credits i { width: 1.7em; height: 1.7em; border: 1.5px dashed var(--input); border-radius: 50% }
.credits .filled { border: 1.5px solid #4a6338; background: radial-gradient(circle, #fffdf7 40%, #a9c08b 48%) }
