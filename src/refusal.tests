import ./samples { fleet, on_its_way, out_of_service, small_job }

test "the first small truck is named, ahead of any layer" {
  job = Job { ..small_job(), layers: [1], trucks: fleet([10, 5, 4, 3]), min_load: 5 }
  expect first_misfit(job) == Refusal.small_truck(2)
}

test "the lowest layer that the largest truck can't split is named" {
  job = Job { ..small_job(), layers: [16, 5, 10], trucks: fleet([6, 8]), min_load: 5 }
  expect first_misfit(job) is none
  expect first_misfit(Job { ..job, layers: [16, 9, 4] }) == Refusal.unsplittable_layer(1)
  expect first_misfit(Job { ..job, layers: [4] }) == Refusal.unsplittable_layer(0)
}

test "the refusals go by the trucks in service" {
  job = Job { ..small_job(), layers: [9], trucks: fleet([10, 8, 3]), min_load: 5 }
  expect first_misfit(out_of_service(job, [2])) is none
  expect first_misfit(out_of_service(job, [0, 2])) == Refusal.unsplittable_layer(0)
  expect first_misfit(out_of_service(job, [0, 1, 2])) == Refusal.no_truck
}

test "the refusals go by what each layer lacks" {
  job = Job { ..small_job(), layers: [10, 14], min_load: 5, sent: [on_its_way(0, 0, 0)] }
  expect first_misfit(job) is none
  expect first_misfit(Job { ..job, layers: [14, 10] }) == Refusal.unsplittable_layer(0)
  expect first_misfit(out_of_service(job, [0, 1])) == Refusal.no_truck
  expect first_misfit(out_of_service(Job { ..job, layers: [10] }, [0, 1])) is none
}
