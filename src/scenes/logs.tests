// Adding logs, and reporting their sizes.
import keys
import tasks
import server/scenarios
import ../main { server_keys, with_server }
import ./helpers { add_account, add_log, admin, report_size }

with scenarios
with Keys, keys.KeyChecks = server_keys()

test "a log needs a size in range, and a name that its keeper hasn't used" {
  with_server(() => {
    kim = add_account("kim", :keeper)
    expect add_log(kim, -1).status() == 400 and add_log(kim, 1 << 53).status() == 400
    expect add_log(kim, (1 << 53) - 1).int_at("size") == (1 << 53) - 1
    expect add_log(kim, 5).status() == 409
    expect add_log(add_account("lee", :keeper), 5).status() == 201
  })
}

test "auditors see every log, and only a log's keeper reports its size" {
  with_server(() => {
    (kim, lee) = (add_account("kim", :keeper), add_account("lee", :keeper))
    ann = add_account("ann", :auditor)
    _ = add_log(kim, 10)
    expect ann.get("/logs").int_at("items.size") == 1 and kim.get("/logs").int_at("items.size") == 1
    expect lee.get("/logs").int_at("items.size") == 0 and lee.get("/logs/1").status() == 404

    for other in [lee, ann, admin()] { expect report_size(other, 20).status() == 404 }
    expect report_size(kim, 15).status() == 200
    expect ann.get("/logs/1").int_at("size") == 15
  })
}

test "a log never shrinks, even if its reports race" {
  with_server(() => {
    kim = add_account("kim", :keeper)
    _ = add_log(kim, 10)
    expect report_size(kim, 9).status() == 409 and report_size(kim, 10).status() == 200

    sizes = [30, 50, 20, 40]
    statuses = tasks.map_index(4, i => report_size(kim, sizes[i]).status())
    expect statuses[1] == 200 and statuses.all(status => status is 200 | 409)
    expect kim.get("/logs/1").int_at("size") == 50
  })
}
