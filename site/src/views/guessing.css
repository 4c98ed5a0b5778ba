.guessing { display: flex; flex-wrap: wrap; gap: 0.3rem 1rem; align-items: center; margin-top: 0.6rem; }
label { display: flex; gap: 0.5rem; align-items: center; }
.input { width: 6.5rem; }
input { min-width: 0; }
p { font-size: 0.88rem; }
