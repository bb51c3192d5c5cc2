// What a neighbor says at the ball about one deed, to whoever it credits with it.
import ../art/cast { NeighborPortrait }
import ../rules/hearts { worth }
import ../rules/memories { Memory }
import ../rules/promises { is_broken_promise }
import ../rules/season { Season }
import ../words/names { piece_name }
import ../words/script { remark, script }
import ./heart_count { Hearts }

pub view Remark(season: Season, memory: Memory) {
  <li class="paper remark">
    <NeighborPortrait neighbor={memory.witness}/>
    <div>
      <p class="said">"“{remark(memory.deed, memory.witness)}”"</p>
      <p class="about">
        <b>{memory.witness.label}</b>
        ", to the one who {script(memory.deed).gossip} "
        <Hearts count={worth(season, memory)}/>
      </p>
      if is_broken_promise(season, memory) and memory.deed.kind is :promise(owed) {
        <p class="broken">"But you came without the {piece_name(owed)}."</p>
      }
    </div>
  </li>
}
