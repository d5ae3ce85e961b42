<!doctype html>
<meta name="viewport" content="width=device-width">
<title>Coast</title>
<style>
  main { max-width: 1200px; margin: auto }
  img { max-width: 100%; height: auto }
  .grid { display: grid; grid-template-columns: 1fr 1fr }
  @media (max-width: 600px) { .grid { grid-template-columns: 1fr } }
</style>
<main>
  <img src="img/harbor.jpg" alt="The harbor at dawn">
  <div class="grid">
    <figure><img src="img/dunes.jpg" alt="Dunes"><figcaption>After the storm</figcaption></figure>
    <figure><img src="img/harbor-600.jpg" alt="One boat"></figure>
    <figure><img src="img/pier.jpg" alt="The pier"></figure>
  </div>
</main>
