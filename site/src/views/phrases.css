.phrases { display: grid; grid-template-columns: minmax(0, 1fr); gap: 8px; padding-block: 10px; }
header { display: flex; flex-wrap: wrap; align-items: center; gap: 8px 20px; }
.group { display: flex; flex-wrap: wrap; align-items: center; gap: 4px; }
