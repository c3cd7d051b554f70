.desk {
  display: grid;
  grid-template-columns: clamp(320px, 29vw, 440px) minmax(0, 1fr);
  align-items: start;
  gap: 28px;
  max-width: 1680px;
  margin: 0 auto;
  padding: 20px 24px 28px;
}

.writing, .sending { display: flex; flex-direction: column; gap: 18px; }
.machines { display: flex; justify-content: center; align-items: start; gap: 12px; }
.briefing { display: flex; flex-wrap: wrap; justify-content: center; align-items: center; gap: 16px 28px; }
