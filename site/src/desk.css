.desk {
  display: flex;
  flex-wrap: wrap;
  justify-content: center;
  align-items: start;
  gap: 32px 40px;
  max-width: 1080px;
  margin: 0 auto;
}

.typewriter { flex: 0 1 640px; min-width: 0; }

.progress { display: flex; align-items: center; gap: 16px; margin-bottom: 12px; }
.progress span { flex: none; font: 0.875rem var(--typed); color: var(--dim-chalk); }
.progress progress { flex: 1; height: 4px; --primary: var(--brass); accent-color: var(--brass); }
