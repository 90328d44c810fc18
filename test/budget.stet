// A caller who keeps within a memory budget asks for the chunk count after each create.
import entities { Pool, Scene }

fn main() -> u8 {
  var pool = Pool.new(), scene = Scene.new(), sum = 0
  mix = pool.mix([pool.register(size: 108, alignment: 4)])
  for _ in 0..1_000_000 {
    scene.create(edit pool, mix)
    sum += scene.chunk_count()
  }

  Console.print("{scene.chunk_count()} chunks, and the answers sum to {sum}")
  if scene.chunk_count() == 6623 and sum == 3_311_758_297 { 0 } else { 1 }
}
